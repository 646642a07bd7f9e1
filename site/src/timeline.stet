// The night from left to right: the coves that are left, the wind to enter, and the tide.
import icons { Icon }
import ./clock { Hour, hour_count, hour_text }
import ./forecast_entry { ForecastButtons }
import ./geometry { Place, points_text }
import ./planner
import ./scenery { WindArrow }
import ./spotlight
import ./tide
import ./typing { NumberField }
import ./wind { Knots, Point, Wind, max_knots }
import ./wording { metres }

pub view Timeline() {
  // On a phone the hours scroll sideways, at about 33 pixels each, and this follows the chosen one.
  task follow_hour {
    restart on spotlight.hour

    Window.scroll("hours", max(spotlight.hour - 4, 0) * 33, 0)
  }

  <section class="panel" aria-label="The night, hour by hour">
    <header>
      <button class="primary small" on.click={spotlight.play_or_pause()}>
        <Icon name={if spotlight.is_playing { icons.pause } else { icons.play }}/>
        if spotlight.is_playing { "Pause" } else { "Play the night" }
      </button>
      <ForecastButtons/>
    </header>
    <div class="scroller" id="hours">
      <div class="timeline">
        <div class="labels" aria-hidden="true">
          <span>"Hour"</span>
          <span>"Coves left"</span>
          <span>"Wind from"</span>
          <span></span>
          <span>"Knots"</span>
          <span>"Tide"</span>
        </div>
        <div class="hours">
          for hour in 0..hour_count {
            <Column hour={hour} blowing={planner.current.forecast[hour]}/>
          }
          <Speeds/>
          <TideCurve/>
        </div>
      </div>
    </div>
  </section>
}

view Column(hour: Hour, blowing: Wind) {
  live is_in_stay = planner.current.stay.has(hour)
  live left = planner.list.left_after(hour)
  var typed: Knots = blowing.knots

  <div
    class="column"
    class.away={not @is_in_stay}
    class.now={hour == spotlight.hour}
    style.grid-column={hour + 1}
  >
    <button
      class="plain"
      aria-label="Show {hour_text(hour)}"
      aria-pressed={hour == spotlight.hour}
      disabled={not @is_in_stay}
      on.click={spotlight.pick_hour(hour)}
    >
      <span class="clock">{clock.on_the_clock(hour).zero_pad(2)}</span>
      if @is_in_stay {
        <span class="left" class.fewer={@left < planner.list.left_after(hour - 1)}>"{@left}"</span>
      }
    </button>
    <div class="direction">
      <svg viewBox="-12 -12 24 24" aria-hidden="true"><WindArrow from={blowing.from}/></svg>
      <select
        aria-label="Wind direction at {hour_text(hour)}"
        value={blowing.from}
        on.change={planner.set_wind(hour, Wind { ..blowing, from: value })}
      >
        for point in Point.all { <option value={point.name}>{point.label}</option> }
      </select>
    </div>
    <NumberField
      class="knots"
      label="Knots at {hour_text(hour)}"
      unit="kn"
      min="0"
      max={max_knots}
      at={blowing.knots}
      figure={edit @typed}
      value={edit @typed}
      on.count={planner.set_wind(hour, Wind { ..blowing, knots: value })}
    />
  </div>
}

view Speeds() {
  <div class="speeds" aria-hidden="true">
    for hour, blowing in planner.current.forecast key hour {
      <i
        class.away={not planner.current.stay.has(hour)}
        style.height="{blowing.knots * 100 / max_knots}%"
      ></i>
    }
  </div>
}

// The drawing's units are minutes across and centimetres down.
view TideCurve() {
  live night = planner.night
  live surface = List.filled_by(hour_count * 6 + 1, step => Place {
    x: F64(step * 10),
    y: F64(tide.max_height - @night.tide.height(step * 10)),
  })

  <div class="tide">
    <svg
      viewBox="0 0 {hour_count * 60} {tide.max_height}"
      preserveAspectRatio="none"
      aria-hidden="true"
    >
      <polygon points="0,{tide.max_height} {points_text(@surface)} {hour_count * 60},{tide.max_height}"/>
      <polyline points={points_text(@surface)}/>
    </svg>
    <TideMark hour={@night.low_hour} text="Lowest {metres(@night.lowest())}"/>
    <TideMark hour={@night.high_hour} text="Highest {metres(@night.highest())}" is_high={true}/>
  </div>
}

view TideMark(hour: Hour, text: Str, is_high: Bool = false) {
  // A mark at either end of the night is moved in by an hour, so that it fits.
  live middle = F64(hour.clamp(1, hour_count - 2)) + 0.5

  <span class="mark" class.high={is_high} style.left="{@middle * 100.0 / F64(hour_count)}%">
    {text}
  </span>
}

// A cove's night at a glance: a bar for the waves in each hour, with the worst one picked out.
import ./anchoring { Berth }
import ./clock { hour_text }
import ./wording

pub view Strip(berth: Berth, on.pick: Int) {
  live stay = berth.night.stay
  live worst = berth.worst_hour()

  <figure class="strip">
    // The bars are a shortcut for a pointer. The timeline has buttons for the same hours.
    <div class="bars" aria-hidden="true">
      for hour in @stay.arrive..@stay.leave {
        waves = berth.waves(hour)
        <div
          class="hour"
          role="presentation"
          class.worst={hour == @worst}
          data-tip="{hour_text(hour)}: {waves} cm"
          on.click={on.pick(hour)}
        >
          // A bar that fills its place is at the crew's limit.
          <div class="well">
            <div class="bar" style.height="{waves * 100 / berth.caution.wave_limit}%"></div>
          </div>
          <span>{clock.on_the_clock(hour).zero_pad(2)}</span>
        </div>
      }
    </div>
    <figcaption>
      <strong>"Worst at {hour_text(@worst)}"</strong>
      ": {berth.waves(@worst)} cm waves in {berth.judged_winds[@worst].text()}"
      {wording.origin(berth, @worst)}
    </figcaption>
  </figure>
}

// The fields for the boat, the safety margin, the allowances, the stay and the tide.
import widgets/range_slider { Range }
import ./allowances { Allowances }
import ./anchoring { Boat, Caution, ChainMetres, LengthMetres, max_draft, min_draft }
import ./clock { Stay, hour_text, minute_text }
import ./planner
import ./swipes { Track, grip }
import ./tide { Tide }
import ./typing { NumberField }
import ./wind
import ./wording { metres }

type Metres = Decimal(2)

type DraftMetres = Metres
  where min_draft <= it.units <= max_draft, "The draft has to be from 0.3 to 4 m."

pub view BoatSettings() {
  live boat = planner.current.boat
  live draft: DraftMetres = Metres.units(@boat.draft)
  var typed_draft: DraftMetres = @draft
  var typed_chain: ChainMetres = @boat.chain
  var typed_length: LengthMetres = @boat.length

  <section aria-labelledby="boat-title">
    <h2 id="boat-title">"The boat " <small>"in metres"</small></h2>
    <div class="fields">
      <BoatField
        label="Draft"
        data-tip="How deep the keel reaches below the water"
        min={F64(min_draft) / 100.0}
        max={F64(max_draft) / 100.0}
        step="0.01"
        at={@draft}
        figure={edit @typed_draft}
        value={edit @typed_draft}
        on.count={planner.set_boat(Boat { ..@boat, draft: value.units })}
      />
      <BoatField
        label="Chain"
        data-tip="All the anchor chain that's aboard"
        min={anchoring.min_chain}
        max={anchoring.max_chain}
        at={@boat.chain}
        figure={edit @typed_chain}
        value={edit @typed_chain}
        on.count={planner.set_boat(Boat { ..@boat, chain: value })}
      />
      <BoatField
        label="Length"
        data-tip="From bow to stern"
        min={anchoring.min_length}
        max={anchoring.max_length}
        at={@boat.length}
        figure={edit @typed_length}
        value={edit @typed_length}
        on.count={planner.set_boat(Boat { ..@boat, length: value })}
      />
    </div>
  </section>
}

// A number field in metres, under its label.
view BoatField<T: Equal + Copy + Owned + Shown>(
  label: Str,
  at: T,
  edit figure: T,
  on.count: T,
  ...NumberField,
) {
  <label>
    {label}
    <NumberField
      label={label}
      unit="m"
      at={at}
      figure={edit @figure}
      on.count={on.count(value)}
      ...
    />
  </label>
}

pub view CautionSettings() {
  live caution = planner.current.caution

  <section aria-labelledby="caution-title">
    <h2 id="caution-title">"How careful"</h2>
    <Slider
      label="Safety margin"
      shown="{@caution.margin}%"
      min="0"
      max={anchoring.max_margin}
      step="5"
      at={@caution.margin}
      on.slide={planner.set_caution(Caution { ..@caution, margin: value })}
    />
    <small>"Added to the depth you need, the chain you let out, and the waves."</small>
    <Slider
      label="Wave limit"
      shown="{@caution.wave_limit} cm"
      min={anchoring.min_wave_limit}
      max={anchoring.max_wave_limit}
      step="5"
      at={@caution.wave_limit}
      on.slide={planner.set_caution(Caution { ..@caution, wave_limit: value })}
    />
    <AllowanceSliders
      allowed={@caution.allowances}
      on.allow={planner.set_caution(Caution { ..@caution, allowances: value })}
    />
  </section>
}

view AllowanceSliders(allowed: Allowances, on.allow: Allowances) {
  <small>"Allow for a forecast that's out by as much as this:"</small>
  <Slider
    label="Direction"
    shown="{allowed.direction.with_noun("point", "points")} either way"
    min="0"
    max={allowances.max_direction}
    at={allowed.direction}
    on.slide={on.allow(Allowances { ..allowed, direction: value })}
  />
  <Slider
    label="Strength"
    shown="{allowed.strength} kn more"
    min="0"
    max={wind.max_strength}
    at={allowed.strength}
    on.slide={on.allow(Allowances { ..allowed, strength: value })}
  />
  <Slider
    label="Timing"
    shown="{allowed.timing.with_noun("hour", "hours")} early or late"
    min="0"
    max={allowances.max_timing}
    at={allowed.timing}
    on.slide={on.allow(Allowances { ..allowed, timing: value })}
  />
}

pub view StaySettings() {
  live stay = planner.current.stay

  <section aria-labelledby="stay-title">
    <h2 id="stay-title">"Stay and tide"</h2>
    <div class="fields">
      <label>
        "Arrive"
        <select value={@stay.arrive} on.change={planner.set_stay(Stay { ..@stay, arrive: value })}>
          for hour in 0..=clock.last_arrival { <option value={hour}>{hour_text(hour)}</option> }
        </select>
      </label>
      <label>
        "Leave"
        <select value={@stay.leave} on.change={planner.set_stay(Stay { ..@stay, leave: value })}>
          for hour in clock.last_arrival + 1..=clock.hour_count {
            <option value={hour}>{hour_text(hour)}</option>
          }
        </select>
      </label>
    </div>
    <TideSliders water={planner.current.tide}/>
  </section>
}

fn tenths_of(water: Tide) -> Range { Range { low: water.low / 10, high: water.high / 10 } }

view TideSliders(water: Tide) {
  // The two-thumbed slider has to be tied to a var. Its steps are tenths of a metre.
  var levels = tenths_of(water)
  live held = grip(water, on.slide: planner.set_tide(value))

  task follow_plan {
    restart on water

    @levels = tenths_of(water)
  }

  <Slider
    label="High water at"
    shown={minute_text(water.high_at)}
    min="0"
    max={tide.period - 5}
    step="5"
    at={water.high_at}
    on.slide={planner.set_tide(Tide { ..water, high_at: value })}
  />
  <Track held={@held}>
    <div class="caption">"Tide" <output>"{metres(water.low)} to {metres(water.high)}"</output></div>
    <range_slider.Slider
      aria-label="Height of tide, in tenths of a metre"
      low_label="Low water"
      high_label="High water"
      max={tide.max_height / 10}
      value={edit @levels}
      on.input={
        moved = Tide { ..water, low: @levels.low * 10, high: @levels.high * 10 }
        if not @held.slide(moved) { @levels = tenths_of(water) }
      }
    />
  </Track>
}

view Slider(label: Str, shown: Str, at: Int, on.slide: Int, ...input) {
  live held = grip(at, on.slide: on.slide(value))

  <Track held={@held}>
    <div class="caption" aria-hidden="true">{label} <output>{shown}</output></div>
    <input
      type="range"
      aria-label={label}
      aria-valuetext={shown}
      ...
      value={at}
      on.input={_ = @held.slide(value)}
    />
  </Track>
}

// The coves that pass, and then those that don't, in the order that they dropped out.
import ./advice { as_anchored }
import ./clock { hour_text }
import ./comforts { Ashore }
import ./coves { Cove }
import ./crew_views { Votes }
import ./leeway
import ./planner
import ./shortlist { Rejection }
import ./spotlight
import ./strip { Strip }
import ./wording

pub view CoveList() {
  <section aria-labelledby="kept-title">
    <h2 id="kept-title">"Good all night " <small>"calmest first"</small></h2>
    if planner.list.kept.is_empty() {
      <p class="nowhere">
        "None tonight. {wording.nearest_miss(planner.current, leeway.nearest_miss(planner.current))}"
      </p>
    }
    <ol class="kept">
      for cove in planner.list.kept { <KeptCove cove={cove}/> }
    </ol>
  </section>
  if not planner.list.rejected.is_empty() {
    <section aria-labelledby="rejected-title">
      <h2 id="rejected-title">"Ruled out " <small>"by the first hour that fails"</small></h2>
      <ol class="rejected">
        for rejection in planner.list.rejected { <RejectedCove rejection={rejection}/> }
      </ol>
    </section>
  }
}

view KeptCove(cove: Cove) {
  live anchored = as_anchored(planner.current, cove)
  live spare = leeway.spare_of(planner.current, cove)

  <li data-cove={cove} class.chosen={cove == spotlight.cove}>
    <header>
      <CoveName cove={cove}/>
      <Ashore cove={cove}/>
      <span class="distance">{wording.miles(cove.distance())}</span>
    </header>
    <Strip berth={@anchored.berth} on.pick={show(cove, value)}/>
    <p class="holding">
      <span class="chain-out">{wording.let_out(@anchored.advice)}</span>
      <span class="spare">{wording.wind_to_spare(@spare)}</span>
    </p>
    <Votes cove={cove}/>
  </li>
}

view RejectedCove(rejection: Rejection) {
  <li data-cove={rejection.cove} class.chosen={rejection.cove == spotlight.cove}>
    <time>{hour_text(rejection.hour)}</time>
    <header>
      <CoveName cove={rejection.cove}/>
      <strong class="reason">{wording.headline(rejection.reason)}</strong>
    </header>
    <p>{wording.explanation(planner.current, rejection)}</p>
    if leeway.passes_only_as_forecast(planner.current, rejection.cove) {
      <strong class="if-right">"Passes if the forecast is right"</strong>
    }
  </li>
}

// On a small screen the list is below the chart, which has to be brought back into sight.
fn show(cove: Cove, hour: Int) {
  spotlight.pick_cove(cove)
  spotlight.pick_hour(hour)
  Window.scroll_into_view("stage")
}

view CoveName(cove: Cove) {
  <h3>
    <button
      class="plain"
      aria-current={cove == spotlight.cove}
      on.click={show(cove, spotlight.telling_hour(cove))}
    >
      {cove.title}
    </button>
  </h3>
}

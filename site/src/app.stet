// A page that narrows twelve coves down to those where a boat can spend the night.
import icons { Icon }
import widgets/toasts
import widgets/tooltips
import ./clock { hour_text }
import ./cove_list { CoveList }
import ./coves { Cove }
import ./crew_views { Agreement, CrewSettings }
import ./planner
import ./settings { BoatSettings, CautionSettings, StaySettings }
import ./sharing { PlanButtons }
import ./stage { Stage }
import ./timeline { Timeline }
import ./typing { Uncounted }

view Page() {
  <div class="app">
    <Masthead/>
    <main class="desk">
      <div class="settings" id="settings">
        <BoatSettings/>
        <CautionSettings/>
        <StaySettings/><CrewSettings/>
        <p class="caveat">
          "The islands are made up and the sums are simplified. Not for navigation."
        </p>
      </div>
      <div class="middle"><Stage/><Timeline/></div>
      <div class="results"><Agreement/><CoveList/></div>
    </main>
    <toasts.ToastList/>
    <tooltips.Tooltips/>
  </div>
}

view Masthead() {
  live stay = planner.current.stay
  live count = planner.list.kept.size

  <header class="masthead">
    <h1><Icon name={icons.anchor}/>"Anchorage for Tonight"</h1>
    <p class="verdict" role="status">
      <strong>
        if @count == 0 { "None" } else { "{@count}" } " of {Cove.all.size} coves"
      </strong>
      " will do from {hour_text(@stay.arrive)} to {hour_text(@stay.leave)}"
    </p>
    <PlanButtons/>
    <Uncounted/>
  </header>
}

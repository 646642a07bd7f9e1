// A page that narrows twelve coves down to those where a boat can spend the night.
import icons { Icon }
import widgets/tooltips
import ./chart { Chart }
import ./clock { hour_text }
import ./cove_list { CoveList }
import ./coves { Cove }
import ./planner
import ./settings { BoatSettings, CautionSettings, StaySettings }
import ./timeline { Timeline }

view Page() {
  <div class="app">
    <Masthead/>
    <main class="desk">
      <div class="settings" id="settings"><BoatSettings/><CautionSettings/><StaySettings/></div>
      <div class="middle"><div class="panel"><Chart/></div><Timeline/></div>
      <div class="results"><CoveList/></div>
    </main>
    <footer>"The islands are made up and the sums are simplified. Not for navigation."</footer>
    <tooltips.Tooltips/>
  </div>
}

view Masthead() {
  live stay = planner.current.stay
  live count = planner.list.kept.size

  <header class="masthead">
    <h1><Icon name={icons.anchor}/>"Anchorage for Tonight"</h1>
    <p class="verdict" role="status">
      <strong>
        if @count == 0 { "None" } else { "{@count}" } " of {Cove.all.size} coves"
      </strong>
      " will do from {hour_text(@stay.arrive)} to {hour_text(@stay.leave)}"
    </p>
  </header>
}

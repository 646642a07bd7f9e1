// The middle of the page, which shows all the coves or just one.
import widgets/tabs
import ./chart { Chart }
import ./close_up { CloseUp }
import ./coves { Cove }
import ./hour_table { HourTable }
import ./spotlight

table Scene | title: Str {
  chart     | "Chart"
  close_up  | "At anchor"
  hours     | "Hour by hour"
}

fn inspect(cove: Cove) {
  spotlight.pick_cove(cove)
  spotlight.pick_hour(spotlight.telling_hour(cove))
}

pub view Stage() {
  var scene = Scene.chart

  <section class="panel stage" id="stage" aria-label="The coves">
    <header>
      <tabs.Tabs
        id="scenes"
        aria-label="Views"
        items={Scene.all}
        selected={@scene}
        on.select={@scene = value}
      >
        view label(choice) { {choice.title} }
      </tabs.Tabs>
      <select aria-label="Cove" value={spotlight.cove} on.change={inspect(value)}>
        for cove in Cove.all { <option value={cove.name}>{cove.title}</option> }
      </select>
    </header>
    <tabs.Panel id="scenes" class="scene">
      match @scene {
        :chart => <Chart/>
        :close_up => <CloseUp/>
        :hours => <HourTable/>
      }
    </tabs.Panel>
  </section>
}

// Every check on one cove, for every hour of the stay.
import fields
import icons { Icon }
import extra/data_table
import ./anchoring { Check }
import ./clock { Hour, hour_text }
import ./spotlight
import ./wording

// The cells are worked out as they're drawn, so a row is only its hour.
data Row { hour: Hour }
Row is fields.Fields

table heading(check: Check) -> Str {
  :depth   => "Need / depth"
  :chain   => "Chain needed"
  :swing   => "Swing / room"
  :shelter => "Waves + margin"
}

pub view HourTable() {
  live stay = spotlight.anchored.berth.night.stay
  live rows = List.filled_by(@stay.leave - @stay.arrive, i => Row { hour: @stay.arrive + i })
  live columns: List<data_table.Column> = [column("time", "Hour"), column("wind", "Wind")]
    + Check.all.map(check => column(check.name, heading(check), numeric: true))
  live table = data_table.table(@rows, row => hour_text(row.hour), @columns)

  <div class="hour-table">
    <p>
      "At {spotlight.cove.title} you need {limit(:depth).need} of water at {hour_text(spotlight.hour)}, "
      "carry {limit(:chain).have} of chain, and will put up with waves of {limit(:shelter).have}."
    </p>
    <data_table.Table
      table={@table}
      label="{spotlight.cove.title}, hour by hour"
      cards={false}
      class="rows"
    >
      view cell(row, field) { <Cell hour={row.hour} field={field}/> }
    </data_table.Table>
  </div>
}

fn column(field: Str, label: Str, numeric: Bool = false) -> data_table.Column {
  data_table.column(field, label, numeric: numeric, has_data: false)
}

fn limit(check: Check) -> wording.Figures {
  wording.figures(spotlight.anchored, check, spotlight.hour)
}

view Cell(hour: Hour, field: Str) {
  if Check.from_name(field) is some(check) {
    is_met = spotlight.anchored.passes(check, hour)
    figures = wording.figures(spotlight.anchored, check, hour)
    <span class="figure" class.out={not is_met} data-check={check}>
      if not is_met {
        <span role="img" aria-label="Fails"><Icon name={icons.x}/></span>
      }
      match check {
        :chain | :shelter => <span class="whole">{figures.need}</span>
        :swing if spotlight.anchored.is_adrift(hour) => "Adrift"
        :depth | :swing => {
          <span class="whole">"{figures.need} /"</span> " "
          <span class="whole">{figures.have}</span>
        }
      }
    </span>
  } else if field == "wind" {
    blowing = spotlight.anchored.berth.judged_winds[hour]
    "{blowing.from.label} " <span class="whole">"{blowing.knots} kn"</span>
  } else {
    <time class.now={hour == spotlight.hour}>{hour_text(hour)}</time>
  }
}

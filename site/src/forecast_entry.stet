// Two ways to enter a whole night's wind at once: pick a sample, or type a few lines.
import icons { Icon }
import widgets/dialog
import widgets/menus
import ./clock { hour_text }
import ./planner
import ./weather { Sample, Trouble }
import ./wind

pub view ForecastButtons() {
  var is_typing = false

  <menus.Menu class="small">
    view label() { <Icon name={icons.wind}/>"Sample winds" }
    for sample in Sample.all {
      <menus.MenuItem
        on.click={planner.replace_forecast(sample.forecast(), "Forecast: {sample.title}")}
      >
        {sample.title}
      </menus.MenuItem>
    }
  </menus.Menu>
  <button class="small" on.click={@is_typing = true}>
    <Icon name={icons.pencil}/>"Type a forecast"
  </button>
  if @is_typing { <ForecastDialog on.close={@is_typing = false}/> }
}

view ForecastDialog(on.close) {
  var text = weather.write(planner.current.forecast)
  var problem: Text? = none

  fn submit() {
    winds = weather.parse(@text) catch trouble {
      @problem = explain(trouble)
      return
    }

    planner.replace_forecast(winds, "The forecast has been replaced.")
    on.close()
  }

  // A stray click outside this kind of dialog doesn't throw away what's been typed.
  <dialog.AlertDialog aria-label="Tonight's wind" on.close={on.close()}>
    <form on.submit={submit()}>
      <label>
        "Tonight's wind"
        <small>
          "Each line has an hour, where the wind blows from, and its knots, as in “18 SW 12”. "
          "Two or three lines will do, since the hours between them are filled in."
        </small>
        <textarea
          autofocus
          spellcheck="false"
          aria-label="Readings"
          style.max-height="45dvh"
          value={edit @text}
          on.input={@problem = none}
        ></textarea>
      </label>
      if @problem is some(message) { <p class="alert danger" role="alert">{message}</p> }
      <footer>
        <button type="button" on.click={on.close()}>"Cancel"</button>
        <button class="primary">"Use this forecast"</button>
      </footer>
    </form>
  </dialog.AlertDialog>
}

fn explain(trouble: Trouble) -> Text {
  match trouble {
    :empty => "Give at least one line, such as “18 SW 12”."
    :unreadable(line) => "Line {line} should be an hour, a direction and knots, such as “18 SW 12”."
    :outside_night(line) => "Line {line} isn't tonight. The hours run from 16:00 to 09:00."
    :too_strong(line) =>
      "Line {line} is over {wind.max_knots} knots, which is too much for this page."
    :repeated(line) => "Line {line} repeats an earlier line's hour."
    :right_about(from, to) => "The wind goes right about from {hour_text(from)} to {hour_text(to)}. Add a reading in between, to show which way it turns."
  }
}

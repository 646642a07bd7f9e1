// The plan, which is kept in the browser, and all that follows from it.
import storage
import widgets/toasts
import ./anchoring { Boat, Caution }
import ./clock { Hour, Stay }
import ./coves { Comfort, Cove, Tenths }
import ./crew { Seat }
import ./plan { Plan }
import ./shelf { Shelf, Shelved }
import ./shortlist
import ./tide { Tide }
import ./wind { Forecast, Wind }

live saved = storage.slot("anchorage-plan", plan.example, on.outside_change: forget_undo())
live saved_shelf = storage.slot("anchorage-shelf", Shelf {})

pub live current: Plan = @saved.value
pub live list = shortlist.narrow(@current)
pub live agreed = shortlist.agreed(@current)
pub live night = @current.night()
pub live earlier = @saved_shelf.value.items.filter(it => it.plan != @current)

task warn_of_damaged_plan {
  run while @saved.is_unreadable

  warn("Your saved plan couldn't be read, so this is the example boat and night.")
}

task warn_of_damaged_shelf {
  run while @saved_shelf.is_unreadable

  warn("Your earlier plans couldn't be read.")
}

fn warn(text: Str) { toasts.show(text, kind: :error, duration: 0s) }

pub fn set_boat(boat: Boat) { @saved.change(it => it.boat = boat) }
pub fn set_caution(caution: Caution) { @saved.change(it => it.caution = caution) }
pub fn set_stay(stay: Stay) { @saved.change(it => it.stay = stay) }
pub fn set_tide(tide: Tide) { @saved.change(it => it.tide = tide) }

pub fn set_wind(hour: Hour, blowing: Wind) { @saved.change(it => it.forecast[hour] = blowing) }

// Undo would wipe out what another tab has just done.
fn forget_undo() {
  replace_forecast.stop()
  replace_plan.stop()
}

// The example needs no place on the shelf, since Start over brings it back.
fn shelve(replaced: Plan) {
  if replaced == @current or replaced == plan.example { return }
  item = Shelved { plan: replaced, replaced_at: Clock.now() }
  @saved_shelf.change(it => it.keep(item))
}

// Whatever replaces a whole plan or a whole forecast goes through these two, even Undo.
fn set_plan(replacement: Plan) { shelve(@saved.change(it => replace(edit it, replacement))) }

fn set_forecast(winds: Forecast) {
  shelve(@saved.change(it => replace(edit it, Plan { ..it, forecast: winds })))
}

// Undo is only offered for the latest replacement.
pub action replace_forecast(winds: Forecast, notice: Text) {
  restart if running

  replace_plan.stop()
  before = @current.forecast
  set_forecast(winds)
  if await toasts.show_with_button(notice, "Undo") { set_forecast(before) }
}

pub action replace_plan(replacement: Plan, notice: Text) {
  restart if running

  replace_forecast.stop()
  before = @current
  set_plan(replacement)
  if await toasts.show_with_button(notice, "Undo") { set_plan(before) }
}

pub fn rename(seat: Seat, name: Str) { @saved.change(it => it.crew[seat].name = name) }

pub fn set_furthest(seat: Seat, distance: Tenths) {
  @saved.change(it => it.crew[seat].furthest = distance)
}

pub fn toggle_want(seat: Seat, comfort: Comfort) {
  @saved.change(it => crew.toggle(edit it.crew[seat].wants, comfort))
}

pub fn toggle_vote(seat: Seat, cove: Cove) {
  @saved.change(it => crew.toggle(edit it.crew[seat].votes, cove))
}

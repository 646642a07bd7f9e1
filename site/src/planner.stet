// The plan, which is kept in the browser, and all that follows from it.
import storage
import widgets/toasts
import ./anchoring { Boat, Caution }
import ./clock { Hour, Stay }
import ./coves { Comfort, Cove, Tenths }
import ./crew { Seat }
import ./plan { Plan }
import ./shortlist
import ./tide { Tide }
import ./wind { Forecast, Wind }

live saved = storage.slot("anchorage-plan", plan.example, on.outside_change: forget_undo())

pub live current: Plan = @saved.value
pub live list = shortlist.narrow(@current)
pub live agreed = shortlist.agreed(@current)
pub live night = @current.night()

pub fn set_boat(boat: Boat) { @saved.change(it => it.boat = boat) }
pub fn set_caution(caution: Caution) { @saved.change(it => it.caution = caution) }
pub fn set_stay(stay: Stay) { @saved.change(it => it.stay = stay) }
pub fn set_tide(tide: Tide) { @saved.change(it => it.tide = tide) }

pub fn set_wind(hour: Hour, blowing: Wind) { @saved.change(it => it.forecast[hour] = blowing) }

// Undo would wipe out what another tab has just done.
fn forget_undo() {
  replace_forecast.stop()
  replace_plan.stop()
}

fn set_forecast(winds: Forecast) { @saved.change(it => it.forecast = winds) }

// Only the latest replacement can be undone.
pub action replace_forecast(winds: Forecast, notice: Text) {
  restart if running

  replace_plan.stop()
  before = @current.forecast
  set_forecast(winds)
  if await toasts.show_with_button(notice, "Undo") { set_forecast(before) }
}

pub action replace_plan(replacement: Plan, notice: Text) {
  restart if running

  replace_forecast.stop()
  before = @current
  @saved.set(replacement)
  if await toasts.show_with_button(notice, "Undo") { @saved.set(before) }
}

pub fn rename(seat: Seat, name: Str) { @saved.change(it => it.crew[seat].name = name) }

pub fn set_furthest(seat: Seat, distance: Tenths) {
  @saved.change(it => it.crew[seat].furthest = distance)
}

pub fn toggle_want(seat: Seat, comfort: Comfort) {
  @saved.change(it => crew.toggle(edit it.crew[seat].wants, comfort))
}

pub fn toggle_vote(seat: Seat, cove: Cove) {
  @saved.change(it => crew.toggle(edit it.crew[seat].votes, cove))
}

// Decides how much chain the page gives for a cove, and whether that comes with a warning.
import ./anchoring { Berth, ChainOut, Check, Measure }
import ./clock { Hour }
import ./coves { Cove }
import ./plan { Plan }
import ./shortlist { is_acceptable, verdict_on }

// The chain has a mark at every multiple of this many centimetres from the anchor.
const mark_spacing = 500

// The length to let out, and any longer one that the crew have to be warned off.
pub data Advice { let_out: ChainOut, too_long: ChainOut? }

// A berth as the page shows it, with the boat on the chain that's let out.
pub type Anchored { pub readonly berth: Berth, pub readonly advice: Advice }

// A cove is judged on the least chain, so one that's listed may have no room to swing on more.
pub fn as_anchored(plan: Plan, cove: Cove) -> Anchored {
  claim never panics
  claim identical(result.berth, plan.berth(cove))
  claim plan.berth(cove).least_chain() <= result.advice.let_out <= plan.boat.chain * 100
  claim if is_acceptable(plan, cove) { result.holds() } else { result.is_as_judged() }

  match verdict_on(plan, cove) {
    :listed(berth) => Anchored { advice: advice_for(berth), berth }
    :unsafe(berth, _) => on_least_chain(berth)
    :unwanted(_) => on_least_chain(plan.berth(cove))
  }
}

// The next mark, or the chain's end if that comes first, so long as the boat swings clear on it.
fn advice_for(berth: Berth) -> Advice {
  least = berth.least_chain()
  longer = min(least.ceil_div(mark_spacing) * mark_spacing, berth.boat.chain * 100)
  if has_room_all_night(berth, longer) {
    Advice { let_out: longer, too_long: none }
  } else {
    Advice { let_out: least, too_long: longer }
  }
}

fn has_room_all_night(berth: Berth, chain: ChainOut) -> Bool {
  claim result == every hour in berth.night.stay.arrive..berth.night.stay.leave {
    berth.swings_clear(chain, hour)
  }

  for hour in berth.night.stay.arrive..berth.night.stay.leave {
    if not berth.swings_clear(chain, hour) { return false }
  }

  true
}

// How a rejected cove is shown.
pub fn on_least_chain(take berth: Berth) -> Anchored {
  Anchored { advice: Advice { let_out: berth.least_chain(), too_long: none }, berth }
}

// These are the berth's own checks, but for the swing, which is on the chain that's let out.
pub fn Anchored.measure(self, check: Check, hour: Hour) -> Measure {
  // The figures that are shown agree with the tick or the cross beside them.
  claim @passes(check, hour) == (result.is_met() and not (check == :swing and @is_adrift(hour)))

  if check == :swing { return @berth.measure_swing(@advice.let_out, hour) }
  @berth.measure(check, hour)
}

pub fn Anchored.passes(self, check: Check, hour: Hour) -> Bool {
  if check == :swing { return @berth.swings_clear(@advice.let_out, hour) }
  @berth.passes(check, hour)
}

pub fn Anchored.is_adrift(self, hour: Hour) -> Bool { @berth.is_adrift(@advice.let_out, hour) }

pub spec fn Anchored.holds(self) -> Bool {
  every hour in @berth.night.stay.arrive..@berth.night.stay.leave {
    every check: Check { @passes(check, hour) }
  }
}

pub spec fn Anchored.is_as_judged(self) -> Bool {
  @advice.let_out == @berth.least_chain() and @advice.too_long is none
}

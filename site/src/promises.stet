// What someone asleep on the boat is relying on. Each promise is about the list that the page
// shows, is stated in the terms of rules.stet and not of the checks, and is proved for every plan.
// A promise is its `require` and `claim` lines. What comes after them is only for the prover.
import ./advice { as_anchored }
import ./allowances { Turn }
import ./clock { Hour, Minute }
import ./coves { Cove }
import ./judging
import ./lemmas { clear_swing_floats, enough_chain_gives_scope, waves_grow }
import ./plan { Plan }
import ./rules {
  can_reach, covers, floats_at, floats_in, gives_scope, is_at_anchor, is_in_hour, is_in_stay,
  is_possible, is_sheltered, gives_scope_for, knots_from, point_from, water_at, water_out_at,
  waves_at,
}
import ./shortlist { narrow }
import ./wind { Speed, wave_height }

// In a cove on the list, the keel clears the bottom at every minute, in that hour's waves, with the
// margin to spare.
pub proof fn keel_stays_clear(plan: Plan, cove: Cove, hour: Hour, minute: Minute) {
  require narrow(plan).kept.has(cove) and is_in_stay(plan, hour) and is_in_hour(hour, minute)
  claim floats_in(plan, cove, hour, water_at(plan, cove, minute))

  prove plan.berth(cove).passes(:depth, hour)
}

// The chain that the crew are told to let out is aboard, and at every minute it gives the scope for
// any wind that's possible in the stay.
pub proof fn chain_is_long_enough(plan: Plan, cove: Cove, minute: Minute) {
  require narrow(plan).kept.has(cove) and is_at_anchor(plan, minute)

  spec chain = as_anchored(plan, cove).advice.let_out
  claim chain <= plan.boat.chain * 100 and gives_scope(plan, cove, minute, chain)

  enough_chain_gives_scope(plan, cove, minute, chain)
}

// Wherever that chain lets the bow go, at any minute, the stern stays off the shore, and over water
// that's deep enough, with the margin to spare.
pub proof fn boat_swings_clear(plan: Plan, cove: Cove, hour: Hour, minute: Minute, bow: Int) {
  require narrow(plan).kept.has(cove) and is_in_stay(plan, hour) and is_in_hour(hour, minute)

  spec chain = as_anchored(plan, cove).advice.let_out

  require can_reach(plan, cove, minute, chain, bow)

  spec stern = bow + plan.boat.length * 100
  claim stern < cove.site().shore and floats_at(plan, cove, hour, minute, stern)

  prove as_anchored(plan, cove).passes(:swing, hour) and plan.berth(cove).passes(:depth, hour)
  clear_swing_floats(plan, cove, hour, minute, chain, bow)
}

// However the boat lies, and wherever its keel is between the anchor and the stern, the bottom of a
// trough leaves 30 cm under it, with the margin on top. A trough is half a wave below still water,
// so the figures are doubled, and nothing is rounded.
pub proof fn keel_never_strikes(
  plan: Plan,
  cove: Cove,
  hour: Hour,
  minute: Minute,
  bow: Int,
  keel: Int,
) {
  require narrow(plan).kept.has(cove) and is_in_stay(plan, hour) and is_in_hour(hour, minute)
  require can_reach(plan, cove, minute, as_anchored(plan, cove).advice.let_out, bow)
  require 0 <= keel <= bow + plan.boat.length * 100

  spec twice_the_trough = 2 * water_out_at(plan, cove, minute, keel) - waves_at(plan, cove, hour)
  claim covers(plan, twice_the_trough, 2 * (plan.boat.draft + 30))

  boat_swings_clear(plan, cove, hour, minute, bow)
}

// In every hour, the waves from that hour's possible winds stay within the limit, with the margin
// to spare.
pub proof fn waves_stay_low(plan: Plan, cove: Cove, hour: Hour) {
  require narrow(plan).kept.has(cove) and is_in_stay(plan, hour)
  claim is_sheltered(plan, cove, hour)

  prove plan.berth(cove).passes(:shelter, hour)
}

// Whichever of its possible winds an hour brings, or any lighter one from the same point, a cove on
// the list passes all four checks in that wind, on the chain that its card gives.
pub proof fn holds_in_any_possible_wind(
  plan: Plan,
  cove: Cove,
  hour: Hour,
  source: Hour,
  turn: Turn,
  knots: Speed,
  minute: Minute,
  bow: Int,
) {
  require narrow(plan).kept.has(cove) and is_in_stay(plan, hour) and is_at_anchor(plan, minute)
  require is_possible(plan, hour, source, turn) and knots <= knots_from(plan, source)

  spec chain = as_anchored(plan, cove).advice.let_out
  spec fetch = cove.site().fetches[point_from(plan, source, turn)]
  spec waves = wave_height(knots, fetch)
  spec depth = plan.boat.draft + 30 + (waves + 1) / 2
  spec stern = bow + plan.boat.length * 100
  claim if is_in_hour(hour, minute) { covers(plan, water_at(plan, cove, minute), depth) }
  claim chain <= plan.boat.chain * 100 and gives_scope_for(plan, cove, minute, chain, knots)
  claim if is_in_hour(hour, minute) and can_reach(plan, cove, minute, chain, bow) {
    stern < cove.site().shore and covers(plan, water_out_at(plan, cove, minute, stern), depth)
  }

  claim covers(plan, plan.caution.wave_limit, waves)

  // It raises no higher waves than the judged wind, so the promises above are enough.
  judging.judged_wind_comes_first(plan, cove, hour, source, turn)
  waves_grow(knots, knots_from(plan, source), fetch)
  prove waves <= waves_at(plan, cove, hour)
  waves_stay_low(plan, cove, hour)
  chain_is_long_enough(plan, cove, minute)
  if is_in_hour(hour, minute) {
    keel_stays_clear(plan, cove, hour, minute)
    if can_reach(plan, cove, minute, chain, bow) {
      boat_swings_clear(plan, cove, hour, minute, bow)
    }
  }
}

// What someone asleep on the boat is relying on. Each promise is about the list that the page
// shows, is stated in terms of the plan and not of the checks, and is proved for every plan.
import ./advice { as_anchored }
import ./allowances { Allowances, Turn }
import ./anchoring { Berth, Caution, Check, Percent }
import ./clock { Hour, Minute }
import ./coves { Cove }
import ./judging
import ./lemmas {
  clear_swing_floats, enough_chain_gives_scope, padding_grows, reach_grows, room_shrinks,
  waves_grow,
}
import ./plan { Plan }
import ./rules {
  can_reach, covers, floats_at, floats_in, gives_scope, is_at_anchor, is_in_hour, is_in_stay,
  is_possible, is_sheltered, gives_scope_for, knots_from, point_from, water_at, water_out_at,
  waves_at,
}
import ./shortlist { narrow }
import ./tide { Height }
import ./wind { Speed, wave_height }

// In a cove on the list, the keel clears the bottom at every minute, in that hour's waves, with the
// margin to spare.
pub proof fn keel_stays_clear(plan: Plan, cove: Cove, hour: Hour, minute: Minute) {
  require narrow(plan).kept.has(cove) and is_in_stay(plan, hour) and is_in_hour(hour, minute)
  claim floats_in(plan, cove, hour, water_at(plan, cove, minute))

  prove plan.berth(cove).passes(:depth, hour)
}

// The chain that the crew are told to let out is aboard, and at every minute it gives the scope for
// any wind that's possible in the stay. So does the least chain, which the cove was judged on.
pub proof fn chain_is_long_enough(plan: Plan, cove: Cove, minute: Minute) {
  require narrow(plan).kept.has(cove) and is_at_anchor(plan, minute)

  spec berth = plan.berth(cove)
  spec told = as_anchored(plan, cove).advice.let_out
  claim berth.least_chain() <= told <= plan.boat.chain * 100
  claim gives_scope(plan, cove, minute, told)
  claim gives_scope(plan, cove, minute, berth.least_chain())

  enough_chain_gives_scope(plan, cove, minute, berth.least_chain())
  enough_chain_gives_scope(plan, cove, minute, told)
}

// Wherever that chain lets the bow go, at any minute, the stern stays off the shore, and over water
// that's deep enough, with the margin to spare.
pub proof fn boat_swings_clear(plan: Plan, cove: Cove, hour: Hour, minute: Minute, bow: Int) {
  require narrow(plan).kept.has(cove) and is_in_stay(plan, hour) and is_in_hour(hour, minute)

  spec chain = as_anchored(plan, cove).advice.let_out

  require can_reach(plan, cove, minute, chain, bow)

  spec stern = bow + plan.boat.length * 100
  claim stern < cove.site().shore and floats_at(plan, cove, hour, minute, stern)

  prove as_anchored(plan, cove).passes(:swing, hour) and plan.berth(cove).passes(:depth, hour)
  clear_swing_floats(plan, cove, hour, minute, chain, bow)
}

// However the boat lies, and wherever its keel is between the anchor and the stern, the bottom of a
// trough leaves 30 cm under it, with the margin on top. A trough is half a wave below still water,
// so the figures are doubled, and nothing is rounded.
pub proof fn keel_never_strikes(
  plan: Plan,
  cove: Cove,
  hour: Hour,
  minute: Minute,
  bow: Int,
  keel: Int,
) {
  require narrow(plan).kept.has(cove) and is_in_stay(plan, hour) and is_in_hour(hour, minute)
  require can_reach(plan, cove, minute, as_anchored(plan, cove).advice.let_out, bow)
  require 0 <= keel <= bow + plan.boat.length * 100

  spec twice_the_trough = 2 * water_out_at(plan, cove, minute, keel) - waves_at(plan, cove, hour)
  claim covers(plan, twice_the_trough, 2 * (plan.boat.draft + 30))

  boat_swings_clear(plan, cove, hour, minute, bow)
}

// In every hour, the waves from that hour's possible winds stay within the limit, with the margin
// to spare.
pub proof fn waves_stay_low(plan: Plan, cove: Cove, hour: Hour) {
  require narrow(plan).kept.has(cove) and is_in_stay(plan, hour)
  claim is_sheltered(plan, cove, hour)

  prove plan.berth(cove).passes(:shelter, hour)
}

// Whichever of its possible winds an hour brings, or any lighter one from the same point, a cove on
// the list passes all four checks in that wind, on the chain that its card gives.
pub proof fn holds_in_any_possible_wind(
  plan: Plan,
  cove: Cove,
  hour: Hour,
  source: Hour,
  turn: Turn,
  knots: Speed,
  minute: Minute,
  bow: Int,
) {
  require narrow(plan).kept.has(cove) and is_in_stay(plan, hour) and is_at_anchor(plan, minute)
  require is_possible(plan, hour, source, turn) and knots <= knots_from(plan, source)

  spec chain = as_anchored(plan, cove).advice.let_out
  spec fetch = cove.site().fetches[point_from(plan, source, turn)]
  spec waves = wave_height(knots, fetch)
  spec depth = plan.boat.draft + 30 + (waves + 1) / 2
  spec stern = bow + plan.boat.length * 100
  claim if is_in_hour(hour, minute) { covers(plan, water_at(plan, cove, minute), depth) }
  claim chain <= plan.boat.chain * 100 and gives_scope_for(plan, cove, minute, chain, knots)
  claim if is_in_hour(hour, minute) and can_reach(plan, cove, minute, chain, bow) {
    stern < cove.site().shore and covers(plan, water_out_at(plan, cove, minute, stern), depth)
  }

  claim covers(plan, plan.caution.wave_limit, waves)

  // It raises no higher waves than the judged wind, so the promises above are enough.
  judging.judged_wind_comes_first(plan, cove, hour, source, turn)
  waves_grow(knots, knots_from(plan, source), fetch)
  prove waves <= waves_at(plan, cove, hour)
  waves_stay_low(plan, cove, hour)
  chain_is_long_enough(plan, cove, minute)
  if is_in_hour(hour, minute) {
    keel_stays_clear(plan, cove, hour, minute)
    if can_reach(plan, cove, minute, chain, bow) {
      boat_swings_clear(plan, cove, hour, minute, bow)
    }
  }
}

// With no allowances, each hour is judged on just its forecast, and the chain on the stay's
// strongest.
pub proof fn no_allowances_is_the_forecast(plan: Plan, cove: Cove, hour: Hour) {
  require plan.caution.allowances == Allowances { direction: 0, strength: 0, timing: 0 }

  spec berth = plan.berth(cove)
  claim berth.judged_winds[hour].from == plan.forecast[hour].from
    and berth.judged_winds[hour].knots == plan.forecast[hour].knots
  claim berth.strongest_possible == berth.night.strongest_forecast()
}

// The hour that a cove's strip picks out is in the stay, and no hour has higher waves.
pub proof fn strip_shows_the_worst(plan: Plan, cove: Cove, hour: Hour) {
  require is_in_stay(plan, hour)

  spec berth = plan.berth(cove)
  claim berth.waves(hour) == waves_at(plan, cove, hour)
  claim is_in_stay(plan, berth.worst_hour())
  claim waves_at(plan, cove, hour) <= waves_at(plan, cove, berth.worst_hour())
}

// The chart and the close-up look a cove's rejection up. They find none just if it's on the list.
pub proof fn lookup_agrees_with_the_lists(plan: Plan, cove: Cove) {
  spec list = narrow(plan)
  claim (list.rejection(cove) is none) == list.kept.has(cove)
  claim if list.rejection(cove) is some(found) { found.cove == cove and list.rejected.has(found) }
}

// The timeline's count starts with every cove, never rises, and ends with those on the list.
pub proof fn count_falls_to_the_list(plan: Plan, hour: Hour) {
  spec list = narrow(plan)
  claim list.left_after(plan.stay.arrive - 1) == Cove.all.size
  claim list.left_after(hour) <= list.left_after(hour - 1)
  claim list.left_after(plan.stay.leave - 1) == list.kept.size
}

// Asking for a larger safety margin never adds a cove to the list.
pub proof fn larger_margin_adds_no_cove(plan: Plan, larger: Percent, cove: Cove) {
  require larger >= plan.caution.margin

  spec cautious = Plan { ..plan, caution: Caution { ..plan.caution, margin: larger } }
  claim if narrow(cautious).kept.has(cove) { narrow(plan).kept.has(cove) }

  if narrow(cautious).kept.has(cove) { easier_berth_holds(plan.berth(cove), cautious.berth(cove)) }
}

// Nor does making any of the allowances larger.
pub proof fn larger_allowances_add_no_cove(plan: Plan, larger: Allowances, cove: Cove) {
  require is_within(plan.caution.allowances, larger)

  spec cautious = Plan { ..plan, caution: Caution { ..plan.caution, allowances: larger } }
  claim if narrow(cautious).kept.has(cove) { narrow(plan).kept.has(cove) }

  if narrow(cautious).kept.has(cove) {
    prove every hour: Hour {
      plan.berth(cove).waves(hour) <= cautious.berth(cove).waves(hour)
    } by {
      waves_grow_with_allowances(plan, larger, cove, hour)
    }

    easier_berth_holds(plan.berth(cove), cautious.berth(cove))
  }
}

spec fn is_within(smaller: Allowances, larger: Allowances) -> Bool {
  smaller.direction <= larger.direction
    and smaller.strength <= larger.strength
    and smaller.timing <= larger.timing
}

// The wind that was judged is still possible, and blows no less hard.
proof fn waves_grow_with_allowances(plan: Plan, larger: Allowances, cove: Cove, hour: Hour) {
  require is_within(plan.caution.allowances, larger)

  spec cautious = Plan { ..plan, caution: Caution { ..plan.caution, allowances: larger } }
  claim plan.berth(cove).waves(hour) <= cautious.berth(cove).waves(hour)

  blow = plan.berth(cove).judged_winds[hour]
  judging.judged_wind_comes_first(cautious, cove, hour, blow.source, blow.turn)
  waves_grow(blow.knots, knots_from(cautious, blow.source), cove.site().fetch(blow.from))
}

// The same boat in the same place, with no more margin, waves or wind.
spec fn is_easier(eased: Berth, berth: Berth) -> Bool {
  eased.site == berth.site
    and eased.boat == berth.boat
    and eased.night.stay == berth.night.stay
    and eased.night.tide == berth.night.tide
    and eased.caution.wave_limit == berth.caution.wave_limit
    and eased.caution.margin <= berth.caution.margin
    and eased.strongest_possible <= berth.strongest_possible
    and every hour: Hour { eased.waves(hour) <= berth.waves(hour) }
}

proof fn easier_berth_holds(eased: Berth, berth: Berth) {
  require is_easier(eased, berth) and berth.holds()
  claim eased.holds()

  prove every hour in berth.night.stay.arrive..berth.night.stay.leave {
    every check: Check { eased.passes(check, hour) }
  } by {
    easier_berth_passes(eased, berth, check, hour)
  }
}

proof fn easier_berth_passes(eased: Berth, berth: Berth, check: Check, hour: Hour) {
  require is_easier(eased, berth) and berth.night.stay.has(hour) and berth.passes(check, hour)
  claim eased.passes(check, hour)

  (smaller, larger) = (eased.caution.margin, berth.caution.margin)
  water = berth.night.waters[hour]
  to_bow = berth.site.depth + anchoring.bow_height
  afloat = berth.boat.draft + anchoring.least_clearance

  // It needs no more depth, chain or shelter. So it swings no wider, in no less room.
  prove eased.night.waters[hour] == water and eased.night.highest() == berth.night.highest()
  padding_grows(afloat + eased.trough(hour), afloat + berth.trough(hour), smaller, larger)
  chain_grows(eased, berth, water.high)
  chain_grows(eased, berth, berth.night.highest())
  padding_grows(eased.waves(hour), berth.waves(hour), smaller, larger)
  reach_grows(eased.least_chain(), berth.least_chain(), to_bow + water.low)
  room_shrinks(berth.site, water.low, eased.depth_needed(hour), berth.depth_needed(hour))
}

proof fn chain_grows(eased: Berth, berth: Berth, height: Height) {
  require is_easier(eased, berth)
  claim eased.chain_needed(height) <= berth.chain_needed(height)

  drop = berth.site.depth + height + anchoring.bow_height
  padding_grows(
    eased.scope() * drop,
    berth.scope() * drop,
    eased.caution.margin,
    berth.caution.margin,
  )
}

// More caution never adds a cove. The searches in leeway.stet rely on that too.
import ./allowances { Allowances }
import ./anchoring { Berth, Caution, Check, Percent }
import ./clock { Hour }
import ./coves { Cove }
import ./judging
import ./lemmas { padding_grows, reach_grows, room_shrinks, waves_grow }
import ./plan { Plan }
import ./rules { knots_from }
import ./shortlist { narrow }
import ./tide { Height }

// Asking for a larger safety margin never adds a cove to the list.
pub proof fn larger_margin_adds_no_cove(plan: Plan, larger: Percent, cove: Cove) {
  require larger >= plan.caution.margin

  spec cautious = Plan { ..plan, caution: Caution { ..plan.caution, margin: larger } }
  claim if narrow(cautious).kept.has(cove) { narrow(plan).kept.has(cove) }

  if narrow(cautious).kept.has(cove) { easier_berth_holds(plan.berth(cove), cautious.berth(cove)) }
}

// Nor does making any of the allowances larger.
pub proof fn larger_allowances_add_no_cove(plan: Plan, larger: Allowances, cove: Cove) {
  require is_within(plan.caution.allowances, larger)

  spec cautious = Plan { ..plan, caution: Caution { ..plan.caution, allowances: larger } }
  claim if narrow(cautious).kept.has(cove) { narrow(plan).kept.has(cove) }

  if narrow(cautious).kept.has(cove) {
    prove every hour: Hour {
      plan.berth(cove).waves(hour) <= cautious.berth(cove).waves(hour)
    } by {
      waves_grow_with_allowances(plan, larger, cove, hour)
    }

    easier_berth_holds(plan.berth(cove), cautious.berth(cove))
  }
}

spec fn is_within(smaller: Allowances, larger: Allowances) -> Bool {
  smaller.direction <= larger.direction
    and smaller.strength <= larger.strength
    and smaller.timing <= larger.timing
}

// The wind that was judged is still possible, and blows no less hard.
proof fn waves_grow_with_allowances(plan: Plan, larger: Allowances, cove: Cove, hour: Hour) {
  require is_within(plan.caution.allowances, larger)

  spec cautious = Plan { ..plan, caution: Caution { ..plan.caution, allowances: larger } }
  claim plan.berth(cove).waves(hour) <= cautious.berth(cove).waves(hour)

  blow = plan.berth(cove).judged_winds[hour]
  judging.judged_wind_comes_first(cautious, cove, hour, blow.source, blow.turn)
  waves_grow(blow.knots, knots_from(cautious, blow.source), cove.site().fetch(blow.from))
}

// The same boat in the same place, with no more margin, waves or wind.
spec fn is_easier(eased: Berth, berth: Berth) -> Bool {
  eased.site == berth.site
    and eased.boat == berth.boat
    and eased.night.stay == berth.night.stay
    and eased.night.tide == berth.night.tide
    and eased.caution.wave_limit == berth.caution.wave_limit
    and eased.caution.margin <= berth.caution.margin
    and eased.strongest_possible <= berth.strongest_possible
    and every hour: Hour { eased.waves(hour) <= berth.waves(hour) }
}

proof fn easier_berth_holds(eased: Berth, berth: Berth) {
  require is_easier(eased, berth) and berth.holds()
  claim eased.holds()

  prove every hour in berth.night.stay.arrive..berth.night.stay.leave {
    every check: Check { eased.passes(check, hour) }
  } by {
    easier_berth_passes(eased, berth, check, hour)
  }
}

proof fn easier_berth_passes(eased: Berth, berth: Berth, check: Check, hour: Hour) {
  require is_easier(eased, berth) and berth.night.stay.has(hour) and berth.passes(check, hour)
  claim eased.passes(check, hour)

  (smaller, larger) = (eased.caution.margin, berth.caution.margin)
  water = berth.night.waters[hour]
  to_bow = berth.site.depth + anchoring.bow_height
  afloat = berth.boat.draft + anchoring.least_clearance

  // It needs no more depth, chain or shelter. So it swings no wider, in no less room.
  prove eased.night.waters[hour] == water and eased.night.highest() == berth.night.highest()
  padding_grows(afloat + eased.trough(hour), afloat + berth.trough(hour), smaller, larger)
  chain_grows(eased, berth, water.high)
  chain_grows(eased, berth, berth.night.highest())
  padding_grows(eased.waves(hour), berth.waves(hour), smaller, larger)
  reach_grows(eased.least_chain(), berth.least_chain(), to_bow + water.low)
  room_shrinks(berth.site, water.low, eased.depth_needed(hour), berth.depth_needed(hour))
}

proof fn chain_grows(eased: Berth, berth: Berth, height: Height) {
  require is_easier(eased, berth)
  claim eased.chain_needed(height) <= berth.chain_needed(height)

  drop = berth.site.depth + height + anchoring.bow_height
  padding_grows(
    eased.scope() * drop,
    berth.scope() * drop,
    eased.caution.margin,
    berth.caution.margin,
  )
}

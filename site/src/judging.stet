// The winds that a cove is judged on are the ones that README.md says, in the terms of rules.stet.
import ./allowances { Allowances, Blow, Turn }
import ./clock { Hour, Minute }
import ./coves { Cove }
import ./plan { Plan }
import ./rules {
  can_raise, gives_scope, gives_scope_for, is_possible, is_within_timing, knots_from, point_from,
  waves_at, waves_from,
}

spec fn judged(plan: Plan, cove: Cove, hour: Hour) -> Blow {
  plan.caution.allowances.judge(plan.forecast, cove.site().fetches, hour)
}

// What settles the choice between possible winds, from first to last. The least is chosen.
spec fn rank(
  plan: Plan,
  cove: Cove,
  hour: Hour,
  source: Hour,
  turn: Turn,
) -> (Int, Int, Int, Int, Int, Int) {
  (
    -waves_from(plan, cove, source, turn),
    -knots_from(plan, source),
    (source - hour).abs(),
    source,
    turn.abs(),
    -turn,
  )
}

// It's a possible wind, and is made from the forecast wind that the page says it's from.
pub proof fn judged_wind_is_possible(plan: Plan, cove: Cove, hour: Hour) {
  spec blow = judged(plan, cove, hour)
  claim is_possible(plan, hour, blow.source, blow.turn)
  claim Int(blow.from) == point_from(plan, blow.source, blow.turn)
  claim blow.knots == knots_from(plan, blow.source)
  claim blow.waves == waves_from(plan, cove, blow.source, blow.turn)
}

// No possible wind raises higher waves, or wins a tie with it.
pub proof fn judged_wind_comes_first(plan: Plan, cove: Cove, hour: Hour, source: Hour, turn: Turn) {
  require is_possible(plan, hour, source, turn)

  spec blow = judged(plan, cove, hour)
  claim rank(plan, cove, hour, blow.source, blow.turn) <= rank(plan, cove, hour, source, turn)
  claim waves_from(plan, cove, source, turn) <= blow.waves

  judged_wind_is_possible(plan, cove, hour)
}

pub proof fn waves_are_the_highest(plan: Plan, cove: Cove, hour: Hour) {
  claim judged(plan, cove, hour).waves == waves_at(plan, cove, hour)

  judged_wind_is_possible(plan, cove, hour)
  prove can_raise(plan, cove, hour, judged(plan, cove, hour).waves)
  prove every source: Hour {
    every turn: Turn {
      if is_possible(plan, hour, source, turn) {
        waves_from(plan, cove, source, turn) <= judged(plan, cove, hour).waves
      }
    }
  } by {
    // The height of the waves is the first thing that the winds are ranked by.
    judged_wind_comes_first(plan, cove, hour, source, turn)
  }
}

// The chain is set for a wind that's possible in the stay, and none there is stronger.
pub proof fn chain_is_set_for_the_strongest(plan: Plan, cove: Cove) {
  spec strongest = plan.berth(cove).strongest_possible
  claim every hour in plan.stay.arrive..plan.stay.leave {
    every source: Hour {
      if is_within_timing(plan, hour, source) { knots_from(plan, source) <= strongest }
    }
  }

  claim any source: Hour {
    is_within_timing(plan, plan.stay.nearest(source), source)
      and knots_from(plan, source) == strongest
  }
}

// So chain that's enough for that wind is enough for them all.
pub proof fn strongest_sets_the_scope(plan: Plan, cove: Cove, minute: Minute, chain: Int) {
  spec strongest = plan.berth(cove).strongest_possible
  claim gives_scope(plan, cove, minute, chain)
    == gives_scope_for(plan, cove, minute, chain, strongest)

  chain_is_set_for_the_strongest(plan, cove)
}

// With no allowances, each hour is judged on just its forecast, and the chain on the stay's
// strongest.
pub proof fn no_allowances_is_the_forecast(plan: Plan, cove: Cove, hour: Hour) {
  require plan.caution.allowances == Allowances { direction: 0, strength: 0, timing: 0 }

  spec berth = plan.berth(cove)
  claim berth.judged_winds[hour].from == plan.forecast[hour].from
    and berth.judged_winds[hour].knots == plan.forecast[hour].knots
  claim berth.strongest_possible == berth.night.strongest_forecast()
}

// No false alarms: a cove is only turned down, or marked as failing in some hour, for a rule that
// it really breaks in that hour. promises.stet has the other half.
import ./anchoring { Amount, ChainOut, Check, reach }
import ./clock { Hour, Minute }
import ./coves { Cove }
import ./judging { strongest_sets_the_scope }
import ./lemmas { reach_covers, room_grows, slope_is_exact }
import ./plan { Plan }
import ./rules { can_reach, floats_at, floats_in, gives_scope, is_in_stay, is_sheltered, water_at }
import ./shortlist { Rejection, narrow }
import ./tide { Height }

// Whether the stern can get within a centimetre of the shore or the shallows. That centimetre is
// for the fraction that's lost by measuring the bow's distance in whole ones.
spec fn overhangs(plan: Plan, cove: Cove, hour: Hour, minute: Minute, chain: Int) -> Bool {
  any bow: Int {
    can_reach(plan, cove, minute, chain, bow)
      and not floats_at(plan, cove, hour, minute, bow + plan.boat.length * 100 + 1)
  }
}

// Whether the chain is too short to reach the seabed, so that nothing holds the boat.
spec fn drifts(plan: Plan, cove: Cove, minute: Minute, chain: Int) -> Bool {
  not can_reach(plan, cove, minute, chain, 0)
}

pub spec fn breaks_the_swing(plan: Plan, cove: Cove, hour: Hour, chain: Int) -> Bool {
  any minute in hour * 60..=hour * 60 + 60 {
    drifts(plan, cove, minute, chain) or overhangs(plan, cove, hour, minute, chain)
  }
}

spec fn is_broken(plan: Plan, cove: Cove, check: Check, hour: Hour) -> Bool {
  (start, end) = (hour * 60, hour * 60 + 60)
  match check {
    :depth => any minute in start..=end {
      not floats_in(plan, cove, hour, water_at(plan, cove, minute))
    }
    :chain => any minute in start..=end {
      not gives_scope(plan, cove, minute, plan.boat.chain * 100)
    }
    :swing => breaks_the_swing(plan, cove, hour, plan.berth(cove).least_chain())
    :shelter => not is_sheltered(plan, cove, hour)
  }
}

// A rejection names an hour of the stay and a rule that's broken in it, and no rule was broken in
// an earlier hour.
pub proof fn rejection_is_no_false_alarm(plan: Plan, rejection: Rejection, check: Check) {
  require narrow(plan).rejected.has(rejection) and rejection.reason == :unsafe(check)
  claim is_in_stay(plan, rejection.hour) and is_broken(plan, rejection.cove, check, rejection.hour)
  claim every hour in plan.stay.arrive..rejection.hour {
    every other: Check { not is_broken(plan, rejection.cove, other, hour) }
  }

  // The check that failed is exact, and so are those that passed before it.
  check_is_exact(plan, rejection.cove, check, rejection.hour)
  prove every hour in plan.stay.arrive..rejection.hour {
    every other: Check { not is_broken(plan, rejection.cove, other, hour) }
  } by {
    check_is_exact(plan, rejection.cove, other, hour)
  }
}

// In any hour, a check fails if its rule is broken, and not otherwise.
pub proof fn check_is_exact(plan: Plan, cove: Cove, check: Check, hour: Hour) {
  require is_in_stay(plan, hour)
  claim plan.berth(cove).passes(check, hour) != is_broken(plan, cove, check, hour)

  match check {
    :depth => depth_is_exact(plan, cove, hour)
    :chain => chain_is_exact(plan, cove, hour)
    :swing => swing_is_exact(plan, cove, plan.berth(cove).least_chain(), hour)
    :shelter => shelter_is_exact(plan, cove, hour)
  }
}

// The swing would be a false alarm if it were judged on more chain than there's any call for.
pub proof fn least_chain_has_no_spare_metre(plan: Plan, cove: Cove) {
  claim any minute in plan.stay.arrive * 60..=plan.stay.leave * 60 {
    not gives_scope(plan, cove, minute, plan.berth(cove).least_chain() - 100)
  }

  spec berth = plan.berth(cove)
  spec start = berth.night.high_hour * 60
  prove every minute in start..=start + 60 {
    if plan.tide.height(minute) == berth.night.highest() {
      not gives_scope(plan, cove, minute, berth.least_chain() - 100)
    }
  } by {
    scope_is_exact(plan, cove, minute, berth.least_chain() - 100)
  }
}

// Chain gives the scope if there's as much as the check asks for, and not otherwise.
proof fn scope_is_exact(plan: Plan, cove: Cove, minute: Minute, chain: Int) {
  claim gives_scope(plan, cove, minute, chain)
    == (plan.berth(cove).chain_needed(plan.tide.height(minute)) <= chain)

  strongest_sets_the_scope(plan, cove, minute, chain)
}

proof fn depth_is_exact(plan: Plan, cove: Cove, hour: Hour) {
  claim plan.berth(cove).passes(:depth, hour) != is_broken(plan, cove, :depth, hour)
}

proof fn chain_is_exact(plan: Plan, cove: Cove, hour: Hour) {
  claim plan.berth(cove).passes(:chain, hour) != is_broken(plan, cove, :chain, hour)

  spec berth = plan.berth(cove)
  prove every minute in hour * 60..=hour * 60 + 60 {
    gives_scope(plan, cove, minute, plan.boat.chain * 100)
      == (berth.chain_needed(plan.tide.height(minute)) <= plan.boat.chain * 100)
  } by {
    scope_is_exact(plan, cove, minute, plan.boat.chain * 100)
  }
}

proof fn shelter_is_exact(plan: Plan, cove: Cove, hour: Hour) {
  claim plan.berth(cove).passes(:shelter, hour) != is_broken(plan, cove, :shelter, hour)
}

pub proof fn swing_is_exact(plan: Plan, cove: Cove, chain: ChainOut, hour: Hour) {
  require is_in_stay(plan, hour)

  spec berth = plan.berth(cove)
  claim berth.swings_clear(chain, hour) != breaks_the_swing(plan, cove, hour, chain)

  low = berth.night.waters[hour].low
  if berth.swings_clear(chain, hour) {
    // The boat keeps its anchor on the bottom, and its stern clear of the shallows.
    prove every minute in hour * 60..=hour * 60 + 60 { not drifts(plan, cove, minute, chain) } by {
      drift_is_exact(plan, cove, minute, chain)
    }

    prove every minute in hour * 60..=hour * 60 + 60 {
      not overhangs(plan, cove, hour, minute, chain)
    } by {
      clear_at_low_water_is_clear(plan, cove, chain, hour, minute, low)
    }
  } else if not berth.is_adrift(chain, hour) {
    // At the hour's lowest water, the bow really can get as far as the check says.
    prove every minute in hour * 60..=hour * 60 + 60 {
      if plan.tide.height(minute) == low { overhangs(plan, cove, hour, minute, chain) }
    } by {
      wide_swing_overhangs(plan, cove, chain, hour, minute)
    }

    // Some minute has that lowest water.
    prove any minute in hour * 60..=hour * 60 + 60 { overhangs(plan, cove, hour, minute, chain) }
  } else {
    // At the hour's highest water, the chain doesn't reach the bottom.
    prove every minute in hour * 60..=hour * 60 + 60 {
      if plan.tide.height(minute) == berth.night.waters[hour].high {
        drifts(plan, cove, minute, chain)
      }
    }
  }
}

proof fn drift_is_exact(plan: Plan, cove: Cove, minute: Minute, chain: Amount) {
  claim drifts(plan, cove, minute, chain) == (chain < water_at(plan, cove, minute) + 100)
}

proof fn clear_at_low_water_is_clear(
  plan: Plan,
  cove: Cove,
  chain: ChainOut,
  hour: Hour,
  minute: Minute,
  low: Height,
) {
  spec berth = plan.berth(cove)

  require low <= plan.tide.height(minute)
  require berth.swing(chain, low) <= berth.site.room(low, berth.depth_needed(hour))

  claim not overhangs(plan, cove, hour, minute, chain)

  room_grows(berth.site, low, plan.tide.height(minute), berth.depth_needed(hour))
  prove every bow: Int {
    if can_reach(plan, cove, minute, chain, bow) {
      floats_at(plan, cove, hour, minute, bow + plan.boat.length * 100 + 1)
    }
  } by {
    reach_covers(chain, cove.depth + low + 100, water_at(plan, cove, minute) + 100, bow)
    room_is_exact(plan, cove, hour, minute, bow + plan.boat.length * 100 + 1)
  }
}

proof fn wide_swing_overhangs(plan: Plan, cove: Cove, chain: ChainOut, hour: Hour, minute: Minute) {
  spec height = plan.tide.height(minute)
  spec berth = plan.berth(cove)

  require cove.depth + height + 100 <= chain
  require berth.swing(chain, height) > berth.site.room(height, berth.depth_needed(hour))

  claim overhangs(plan, cove, hour, minute, chain)

  bow = reach(chain, cove.depth + height + 100) - 1
  room_is_exact(plan, cove, hour, minute, bow + plan.boat.length * 100 + 1)
}

// The room that the check works out ends just where the seabed gets too shallow.
proof fn room_is_exact(plan: Plan, cove: Cove, hour: Hour, minute: Minute, distance: Int) {
  require distance > 0
  claim floats_at(plan, cove, hour, minute, distance)
    == (distance <= cove.site().room(plan.tide.height(minute), plan.berth(cove).depth_needed(hour)))

  slope_is_exact(
    cove.site(),
    plan.tide.height(minute),
    plan.berth(cove).depth_needed(hour),
    distance,
  )
}

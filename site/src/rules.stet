// The four rules of README.md, in terms of what the crew enter and what's measured at a cove.
// Only claims use these, and they call none of the checks, so that a slip there can't reach them.
// For the same reason, the 30 cm under the keel and the 100 cm up to the bow are written out.
import ./clock { Hour, Minute }
import ./coves { Cove }
import ./plan { Plan }
import ./wind

pub spec fn is_in_stay(plan: Plan, hour: Hour) -> Bool {
  plan.stay.arrive <= hour < plan.stay.leave
}

pub spec fn is_at_anchor(plan: Plan, minute: Minute) -> Bool {
  plan.stay.arrive * 60 <= minute <= plan.stay.leave * 60
}

// A minute on the hour is in both the hour that it ends and the one that it starts.
pub spec fn is_in_hour(hour: Hour, minute: Minute) -> Bool { hour * 60 <= minute <= hour * 60 + 60 }

// Whether what there is covers what's needed, with the safety margin on top.
pub spec fn covers(plan: Plan, have: Int, need: Int) -> Bool {
  have * 100 >= need * (100 + plan.caution.margin)
}

pub spec fn water_at(plan: Plan, cove: Cove, minute: Minute) -> Int {
  cove.depth + plan.tide.height(minute)
}

// The water has to allow for half of the hour's waves, rounded up.
pub spec fn floats_in(plan: Plan, cove: Cove, hour: Hour, water: Int) -> Bool {
  covers(plan, water, plan.boat.draft + 30 + (waves_at(plan, cove, hour) + 1) / 2)
}

// Whether this much chain gives the scope for every wind of the stay.
pub spec fn gives_scope(plan: Plan, cove: Cove, minute: Minute, chain: Int) -> Bool {
  every hour in plan.stay.arrive..plan.stay.leave {
    covers(
      plan,
      chain,
      wind.scope_for(plan.forecast[hour].knots) * (water_at(plan, cove, minute) + 100),
    )
  }
}

// Whether this much chain lets the bow get this far from the anchor.
pub spec fn can_reach(plan: Plan, cove: Cove, minute: Minute, chain: Int, distance: Int) -> Bool {
  drop = water_at(plan, cove, minute) + 100
  distance >= 0 and distance * distance + drop * drop <= chain * chain
}

// The water at this distance from the anchor, toward the nearest shore. The seabed is level for
// half of the way, and then rises evenly.
pub spec fn water_out_at(plan: Plan, cove: Cove, minute: Minute, distance: Int) -> Int {
  shore = cove.site().shore
  if shore == 0 or distance > shore { return 0 }
  min(cove.depth, 2 * cove.depth * (shore - distance) / shore) + plan.tide.height(minute)
}

pub spec fn floats_at(plan: Plan, cove: Cove, hour: Hour, minute: Minute, distance: Int) -> Bool {
  floats_in(plan, cove, hour, water_out_at(plan, cove, minute, distance))
}

pub spec fn waves_at(plan: Plan, cove: Cove, hour: Hour) -> Int {
  blowing = plan.forecast[hour]
  wind.wave_height(blowing.knots, cove.site().fetches[Int(blowing.from)])
}

pub spec fn is_sheltered(plan: Plan, cove: Cove, hour: Hour) -> Bool {
  covers(plan, plan.caution.wave_limit, waves_at(plan, cove, hour))
}

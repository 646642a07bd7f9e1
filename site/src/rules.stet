// The four rules of README.md, in terms of what the crew enter and what's measured at a cove.
// Only claims use these, and they call none of the checks, so that a slip there can't reach them.
// For the same reason, the 30 cm under the keel and the 100 cm up to the bow are written out.
import ./allowances { Turn }
import ./clock { Hour, Minute }
import ./coves { Cove }
import ./plan { Plan }
import ./wind { Centimetres, Speed }

pub spec fn is_in_stay(plan: Plan, hour: Hour) -> Bool {
  plan.stay.arrive <= hour < plan.stay.leave
}

pub spec fn is_at_anchor(plan: Plan, minute: Minute) -> Bool {
  plan.stay.arrive * 60 <= minute <= plan.stay.leave * 60
}

// A minute on the hour is in both the hour that it ends and the one that it starts.
pub spec fn is_in_hour(hour: Hour, minute: Minute) -> Bool { hour * 60 <= minute <= hour * 60 + 60 }

// Whether what there is covers what's needed, with the safety margin on top.
pub spec fn covers(plan: Plan, have: Int, need: Int) -> Bool {
  have * 100 >= need * (100 + plan.caution.margin)
}

pub spec fn water_at(plan: Plan, cove: Cove, minute: Minute) -> Int {
  cove.depth + plan.tide.height(minute)
}

// The water has to allow for half of the hour's waves, rounded up.
pub spec fn floats_in(plan: Plan, cove: Cove, hour: Hour, water: Int) -> Bool {
  covers(plan, water, plan.boat.draft + 30 + (waves_at(plan, cove, hour) + 1) / 2)
}

// Whether this much chain gives the scope for every wind that's possible in the stay.
pub spec fn gives_scope(plan: Plan, cove: Cove, minute: Minute, chain: Int) -> Bool {
  every hour in plan.stay.arrive..plan.stay.leave {
    every source: Hour {
      if is_within_timing(plan, hour, source) {
        gives_scope_for(plan, cove, minute, chain, knots_from(plan, source))
      }
    }
  }
}

pub spec fn gives_scope_for(
  plan: Plan,
  cove: Cove,
  minute: Minute,
  chain: Int,
  knots: Speed,
) -> Bool {
  covers(plan, chain, wind.scope_for(knots) * (water_at(plan, cove, minute) + 100))
}

// Whether this much chain lets the bow get this far from the anchor.
pub spec fn can_reach(plan: Plan, cove: Cove, minute: Minute, chain: Int, distance: Int) -> Bool {
  drop = water_at(plan, cove, minute) + 100
  distance >= 0 and distance * distance + drop * drop <= chain * chain
}

// The water at this distance from the anchor, toward the nearest shore. The seabed is level for
// half of the way, and then rises evenly.
pub spec fn water_out_at(plan: Plan, cove: Cove, minute: Minute, distance: Int) -> Int {
  shore = cove.site().shore
  if shore == 0 or distance > shore { return 0 }
  min(cove.depth, 2 * cove.depth * (shore - distance) / shore) + plan.tide.height(minute)
}

pub spec fn floats_at(plan: Plan, cove: Cove, hour: Hour, minute: Minute, distance: Int) -> Bool {
  floats_in(plan, cove, hour, water_out_at(plan, cove, minute, distance))
}

pub spec fn is_within_timing(plan: Plan, hour: Hour, source: Hour) -> Bool {
  (source - hour).abs() <= plan.caution.allowances.timing
}

// A possible wind is known by the hour that it's forecast for, and how far it's turned clockwise.
pub spec fn is_possible(plan: Plan, hour: Hour, source: Hour, turn: Turn) -> Bool {
  is_within_timing(plan, hour, source) and turn.abs() <= plan.caution.allowances.direction
}

pub spec fn knots_from(plan: Plan, source: Hour) -> Speed {
  plan.forecast[source].knots + plan.caution.allowances.strength
}

pub spec fn point_from(plan: Plan, source: Hour, turn: Turn) -> Int {
  (Int(plan.forecast[source].from) + turn).floor_mod(16)
}

pub spec fn waves_from(plan: Plan, cove: Cove, source: Hour, turn: Turn) -> Centimetres {
  wind.wave_height(knots_from(plan, source), cove.site().fetches[point_from(plan, source, turn)])
}

// The highest waves that any of the hour's possible winds raises. The search starts from 250 cm,
// which is the top of `Centimetres`, so no wind's waves can be above it.
pub spec fn waves_at(plan: Plan, cove: Cove, hour: Hour) -> Int {
  highest_waves(plan, cove, hour, 250)
}

// This counts down from a height until it finds a possible wind that raises it.
spec fn highest_waves(plan: Plan, cove: Cove, hour: Hour, height: Centimetres) -> Int {
  claim 0 <= result <= height
  claim result == 0 or can_raise(plan, cove, hour, result)
  claim every higher in result + 1..=height { not can_raise(plan, cove, hour, higher) }

  if height == 0 or can_raise(plan, cove, hour, height) { return height }
  highest_waves(plan, cove, hour, height - 1)
}

pub spec fn can_raise(plan: Plan, cove: Cove, hour: Hour, height: Int) -> Bool {
  any source: Hour {
    any turn: Turn {
      is_possible(plan, hour, source, turn) and waves_from(plan, cove, source, turn) == height
    }
  }
}

pub spec fn is_sheltered(plan: Plan, cove: Cove, hour: Hour) -> Bool {
  covers(plan, plan.caution.wave_limit, waves_at(plan, cove, hour))
}

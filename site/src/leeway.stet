// How near each verdict is to going the other way.
import ./allowances { Allowances, ExtraKnots }
import ./coves { Cove }
import ./plan { Plan }
import ./shortlist { rejection_of }

fn is_listed(plan: Plan, cove: Cove) -> Bool { rejection_of(plan, cove) is none }

fn with_strength(plan: Plan, strength: ExtraKnots) -> Plan {
  plan.with_allowances(Allowances { ..plan.caution.allowances, strength })
}

// The largest allowance for strength that would leave a listed cove on the list.
pub fn wind_to_spare(plan: Plan, cove: Cove) -> ExtraKnots {
  // More wind never adds a cove, so a binary search finds where one more knot is too much.
  allowances.max_strength.partition_point(knots => is_listed(with_strength(plan, knots + 1), cove))
}

// Whether it's only the allowances that keep a cove off the list.
pub fn passes_only_as_forecast(plan: Plan, cove: Cove) -> Bool {
  not is_listed(plan, cove) and is_listed(plan.with_allowances(Allowances {}), cove)
}

// How near each verdict is to going the other way.
import ./allowances { Allowances, ExtraKnots }
import ./anchoring { Percent }
import ./coves { Cove }
import ./plan { Plan }
import ./shortlist { narrow, rejection_of }

fn is_listed(plan: Plan, cove: Cove) -> Bool { rejection_of(plan, cove) is none }

fn with_strength(plan: Plan, strength: ExtraKnots) -> Plan {
  plan.with_allowances(Allowances { ..plan.caution.allowances, strength })
}

// The largest allowance for strength that would leave a listed cove on the list.
pub fn wind_to_spare(plan: Plan, cove: Cove) -> ExtraKnots {
  // More wind never adds a cove, so a binary search finds where one more knot is too much.
  allowances.max_strength.partition_point(knots => is_listed(with_strength(plan, knots + 1), cove))
}

// Whether it's only the allowances that keep a cove off the list.
pub fn passes_only_as_forecast(plan: Plan, cove: Cove) -> Bool {
  not is_listed(plan, cove) and is_listed(plan.with_allowances(Allowances {}), cove)
}

pub data Miss { cove: Cove, margin: Percent }

// The best cove if the forecast is right, at the largest margin that leaves any, up to the crew's.
pub fn nearest_miss(plan: Plan) -> Miss? {
  exact = plan.with_allowances(Allowances {})

  // A larger margin never adds a cove, so a binary search finds where one more is too much.
  margin = plan.caution.margin.partition_point(percent => {
    Cove.all.any(cove => is_listed(exact.with_margin(percent + 1), cove))
  })

  Miss { cove: try narrow(exact.with_margin(margin)).kept.first(), margin }
}

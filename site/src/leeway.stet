// How near each verdict is to going the other way. nearness.stet proves that these are exact.
import ./advice { Advice, as_anchored }
import ./allowances { Allowances, ExtraKnots }
import ./anchoring { Percent }
import ./coves { Cove }
import ./plan { Plan }
import ./shortlist { is_listed, narrow }
import ./wind

internal fn lists_any(plan: Plan) -> Bool {
  claim never panics
  claim terminates
  claim result == any cove: Cove { shortlist.is_acceptable(plan, cove) }

  Cove.all.any(cove => is_listed(plan, cove))
}

fn with_strength(plan: Plan, strength: ExtraKnots) -> Plan {
  plan.with_allowances(Allowances { ..plan.caution.allowances, strength })
}

// The largest allowance for strength that would leave a listed cove on the list.
pub fn wind_to_spare(plan: Plan, cove: Cove) -> ExtraKnots {
  claim never panics

  // More wind never adds a cove, so a binary search finds where one more knot is too much.
  allowed = plan.caution.allowances.strength
  further = (wind.max_strength - allowed).partition_point(knots => {
    is_listed(with_strength(plan, allowed + knots + 1), cove)
  })

  allowed + further
}

// A listed cove's wind to spare, and the chain to let out for it if that's another length.
pub data Spare { knots: ExtraKnots, other_chain: Advice? }

pub fn spare_of(plan: Plan, cove: Cove) -> Spare {
  claim never panics
  claim result.knots == wind_to_spare(plan, cove)

  knots = wind_to_spare(plan, cove)
  chain = as_anchored(with_strength(plan, knots), cove).advice
  is_same = chain.let_out == as_anchored(plan, cove).advice.let_out
  Spare { knots, other_chain: if is_same { none } else { chain } }
}

// Whether it's only the allowances that keep a cove off the list.
pub fn passes_only_as_forecast(plan: Plan, cove: Cove) -> Bool {
  claim never panics
  claim terminates

  not is_listed(plan, cove) and is_listed(plan.with_allowances(Allowances {}), cove)
}

pub data Miss { cove: Cove, margin: Percent }

// The best cove if the forecast is right, at the largest margin that leaves any, up to the crew's.
pub fn nearest_miss(plan: Plan) -> Miss? {
  claim never panics

  exact = plan.with_allowances(Allowances {})

  // A larger margin never adds a cove, so a binary search finds where one more is too much.
  margin = plan.caution.margin.partition_point(percent => lists_any(exact.with_margin(percent + 1)))

  Miss { cove: try narrow(exact.with_margin(margin)).kept.first(), margin }
}

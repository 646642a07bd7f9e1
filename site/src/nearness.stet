// What leeway.stet says of a cove is just what the list would show if the plan were changed.
import ./advice { as_anchored }
import ./allowances { Allowances, ExtraKnots }
import ./anchoring { Caution, Percent }
import ./clock { Hour, Minute }
import ./coves { Cove }
import ./leeway { lists_any, nearest_miss, passes_only_as_forecast, spare_of, wind_to_spare }
import ./marks
import ./more_caution { larger_allowances_add_no_cove, larger_margin_adds_no_cove }
import ./plan { Plan }
import ./promises
import ./rules { can_reach, floats_at, gives_scope, is_in_hour, is_in_stay }
import ./shortlist { narrow }

// The claims' own ways to vary a plan, so that a slip in the code's can't reach them.
spec fn at_strength(plan: Plan, strength: ExtraKnots) -> Plan {
  allowances = Allowances { ..plan.caution.allowances, strength }
  Plan { ..plan, caution: Caution { ..plan.caution, allowances } }
}

spec fn list_at_strength(plan: Plan, strength: ExtraKnots) -> [Cove] {
  narrow(at_strength(plan, strength)).kept
}

spec fn list_if_right(plan: Plan, margin: Percent) -> [Cove] {
  allowances = Allowances { direction: 0, strength: 0, timing: 0 }
  narrow(Plan { ..plan, caution: Caution { ..plan.caution, margin, allowances } }).kept
}

// A listed cove stays listed at any strength up to its wind to spare, and at none above it.
pub proof fn wind_to_spare_is_exact(plan: Plan, cove: Cove, strength: ExtraKnots) {
  require narrow(plan).kept.has(cove)

  spec spare = wind_to_spare(plan, cove)
  claim list_at_strength(plan, strength).has(cove) == (strength <= spare)

  if strength <= spare {
    larger_allowances_add_no_cove(
      at_strength(plan, strength),
      at_strength(plan, spare).caution.allowances,
      cove,
    )
  } else {
    larger_allowances_add_no_cove(
      at_strength(plan, spare + 1),
      at_strength(plan, strength).caution.allowances,
      cove,
    )
  }
}

// With the strength set to its wind to spare, a cove is still listed. Its card gives the length
// and warning that were named for that wind, or the same as before if none were. The same length is
// never named.
pub proof fn named_chain_is_given(plan: Plan, cove: Cove) {
  require narrow(plan).kept.has(cove)

  spec spare = spare_of(plan, cove)
  spec before = as_anchored(plan, cove).advice
  spec after = as_anchored(at_strength(plan, spare.knots), cove).advice
  claim list_at_strength(plan, spare.knots).has(cove)
  claim if spare.other_chain is some(named) {
    after == named and named.let_out != before.let_out
  } else {
    after == before
  }

  marks.warning_follows_the_length(plan, cove)
  marks.warning_follows_the_length(at_strength(plan, spare.knots), cove)
}

// A crew who trust a card in its wind to spare aren't left with too little chain, or on the shore.
pub proof fn card_can_be_trusted(plan: Plan, cove: Cove, hour: Hour, minute: Minute, bow: Int) {
  require narrow(plan).kept.has(cove) and is_in_stay(plan, hour) and is_in_hour(hour, minute)

  spec spare = spare_of(plan, cove)
  spec windier = at_strength(plan, spare.knots)
  spec chain = spare.other_chain?.let_out else as_anchored(plan, cove).advice.let_out
  spec stern = bow + plan.boat.length * 100
  claim chain <= plan.boat.chain * 100 and gives_scope(windier, cove, minute, chain)
  claim if can_reach(windier, cove, minute, chain, bow) {
    stern < cove.site().shore and floats_at(windier, cove, hour, minute, stern)
  }

  named_chain_is_given(plan, cove)
  promises.chain_is_long_enough(windier, cove, minute)
  if can_reach(windier, cove, minute, chain, bow) {
    promises.boat_swings_clear(windier, cove, hour, minute, bow)
  }
}

// A cove is marked just if it's rejected, and would be listed with all three allowances at zero.
pub proof fn marked_cove_passes_if_right(plan: Plan, cove: Cove) {
  claim passes_only_as_forecast(plan, cove)
    == (not narrow(plan).kept.has(cove) and list_if_right(plan, plan.caution.margin).has(cove))
}

// The nearest miss is first on the list at its margin. No larger margin, up to the crew's, lists
// any cove, and if there's no nearest miss then no such margin does at all.
pub proof fn nearest_miss_is_the_nearest(plan: Plan, margin: Percent, cove: Cove) {
  require margin <= plan.caution.margin

  spec found = nearest_miss(plan)
  claim if found is some(miss) {
    miss.margin <= plan.caution.margin and list_if_right(plan, miss.margin).first() == miss.cove
  }

  claim if list_if_right(plan, margin).has(cove) { found is some(miss) and margin <= miss.margin }

  // A cove that's listed at this margin is listed at every smaller one, so the search can't stop
  // short.
  exact = plan.with_allowances(Allowances {})
  prove every smaller in 0..=margin {
    if list_if_right(plan, margin).has(cove) {
      list_if_right(plan, smaller).has(cove) and lists_any(exact.with_margin(smaller))
    }
  } by {
    larger_margin_adds_no_cove(exact.with_margin(smaller), margin, cove)
  }
}

// Which length of chain the page gives for a cove. promises.stet proves that it's a safe one. The
// 500 cm between marks is written out, so that a slip in the code can't reach these claims.
import ./advice { as_anchored }
import ./alarms { breaks_the_swing, swing_is_exact }
import ./clock { Minute }
import ./coves { Cove }
import ./lemmas
import ./plan { Plan }
import ./rules { gives_scope, is_at_anchor }
import ./shortlist { narrow }

// The least chain, which a listed cove was judged on, gives the scope too.
pub proof fn least_chain_is_long_enough(plan: Plan, cove: Cove, minute: Minute) {
  require narrow(plan).kept.has(cove) and is_at_anchor(plan, minute)
  claim gives_scope(plan, cove, minute, plan.berth(cove).least_chain())

  lemmas.enough_chain_gives_scope(plan, cove, minute, plan.berth(cove).least_chain())
}

// The crew are never told to let out less than the least chain, nor 5 m more.
pub proof fn chain_is_near_the_least(plan: Plan, cove: Cove) {
  spec least = plan.berth(cove).least_chain()
  claim least <= as_anchored(plan, cove).advice.let_out < least + 500
}

// A listed cove's length is the next mark, or all that's aboard if that's less. It's the least
// chain instead just if that length would break the swing's rule, and just then they're warned off
// it.
pub proof fn chain_goes_to_the_mark(plan: Plan, cove: Cove) {
  require narrow(plan).kept.has(cove)

  spec least = plan.berth(cove).least_chain()
  spec longer = min(least.ceil_div(500) * 500, plan.boat.chain * 100)
  spec is_too_long = any hour in plan.stay.arrive..plan.stay.leave {
    breaks_the_swing(plan, cove, hour, longer)
  }

  claim as_anchored(plan, cove).advice.let_out == if is_too_long { least } else { longer }
  claim as_anchored(plan, cove).advice.too_long == if is_too_long { longer } else { none }

  prove every hour in plan.stay.arrive..plan.stay.leave {
    plan.berth(cove).swings_clear(longer, hour) != breaks_the_swing(plan, cove, hour, longer)
  } by {
    swing_is_exact(plan, cove, longer, hour)
  }
}

// Unless they're warned, a crew have no reason to go further: they're on a mark or out of chain.
// A rejected cove has no warning, since nobody is told to anchor there.
pub proof fn odd_length_has_a_warning(plan: Plan, cove: Cove) {
  spec told = as_anchored(plan, cove).advice
  spec is_odd = told.let_out % 500 != 0 and told.let_out != plan.boat.chain * 100
  claim (told.too_long is not none) == (is_odd and narrow(plan).kept.has(cove))
}

// So a listed cove's length is enough to tell what its warning is, whatever the wind.
internal proof fn warning_follows_the_length(plan: Plan, cove: Cove) {
  require narrow(plan).kept.has(cove)

  spec told = as_anchored(plan, cove).advice
  spec next = min(told.let_out.ceil_div(500) * 500, plan.boat.chain * 100)
  claim told.too_long == if next > told.let_out { next } else { none }

  odd_length_has_a_warning(plan, cove)
}

// A listed cove is never shown failing a check, and a rejected one is shown just as it was judged.
pub proof fn shown_berth_agrees_with_the_list(plan: Plan, cove: Cove) {
  spec shown = as_anchored(plan, cove)
  claim identical(shown.berth, plan.berth(cove))
  claim if narrow(plan).kept.has(cove) { shown.holds() } else { shown.is_as_judged() }
}

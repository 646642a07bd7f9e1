// Which length of chain the page gives for a cove. promises.stet proves that it's a safe one. The
// 500 cm between marks is written out, so that a slip in the code can't reach these claims.
import ./alarms { breaks_the_swing, swing_is_exact }
import ./anchoring { Berth, Check }
import ./clock { Hour }
import ./coves { Cove }
import ./plan { Plan }
import ./shortlist { advice_for, as_anchored, narrow }

// The crew are never told to let out less than the least chain, nor 5 m more.
pub proof fn chain_is_near_the_least(plan: Plan, cove: Cove) {
  spec least = plan.berth(cove).chain_out()
  claim least <= as_anchored(plan, cove).chain_out() < least + 500
}

// A listed cove's length is the next mark, or all that's aboard if that's less. It's the least
// chain instead just if that length would break the swing's rule, and just then they're warned off
// it.
pub proof fn chain_goes_to_the_mark(plan: Plan, cove: Cove) {
  require narrow(plan).kept.has(cove)

  spec least = plan.berth(cove).chain_out()
  spec longer = min(least.ceil_div(500) * 500, plan.boat.chain * 100)
  spec is_too_long = any hour in plan.stay.arrive..plan.stay.leave {
    breaks_the_swing(plan, cove, hour, longer)
  }

  claim as_anchored(plan, cove).chain_out() == if is_too_long { least } else { longer }
  claim advice_for(as_anchored(plan, cove)).too_long == if is_too_long { longer } else { none }

  berth = plan.berth(cove).on_next_mark()
  prove every hour in plan.stay.arrive..plan.stay.leave {
    berth.passes(:swing, hour) != breaks_the_swing(plan, cove, hour, longer)
  } by {
    swing_is_exact(plan, cove, berth, hour)
  }

  prove every hour in plan.stay.arrive..plan.stay.leave {
    every check: Check { check == :swing or berth.passes(check, hour) }
  } by {
    chain_out_bears_only_on_the_swing(berth, plan.berth(cove), check, hour)
  }

  prove berth.holds() != is_too_long

  // The boat does swing clear on the least chain, so a length that's too long is another one.
  prove every hour in plan.stay.arrive..plan.stay.leave {
    not breaks_the_swing(plan, cove, hour, least)
  }
}

// Unless they're warned, a crew have no reason to go further: they're on a mark or out of chain.
pub proof fn odd_length_has_a_warning(plan: Plan, cove: Cove) {
  spec told = advice_for(as_anchored(plan, cove))
  claim (told.too_long is none) == (told.length % 500 == 0 or told.length == plan.boat.chain * 100)
}

proof fn chain_out_bears_only_on_the_swing(berth: Berth, other: Berth, check: Check, hour: Hour) {
  require berth.is_same_but_for_chain(other)
  claim check == :swing or berth.passes(check, hour) == other.passes(check, hour)
}

// A listed cove is never shown failing a check, and a rejected one is shown just as it was judged.
pub proof fn shown_berth_agrees_with_the_list(plan: Plan, cove: Cove) {
  spec shown = as_anchored(plan, cove)
  claim if narrow(plan).kept.has(cove) { shown.holds() } else { identical(shown, plan.berth(cove)) }
}

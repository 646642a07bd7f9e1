// Sorts the coves into those that will do and those that won't.
import ./anchoring { Berth, Check, Fault }
import ./clock { Hour }
import ./coves { Cove }
import ./crew { Objection }
import ./plan { Plan }
import ./rules { waves_at }
import ./wind { Centimetres }

pub type Reason = unwanted(Objection) | unsafe(Check)

// There's no way to turn a cove down without an hour and a reason.
pub data Rejection { key cove: Cove, hour: Hour, reason: Reason }

pub spec fn is_acceptable(plan: Plan, cove: Cove) -> Bool {
  crew.suits(plan.crew, cove) and plan.berth(cove).holds()
}

// What the crew have against a cove counts from the hour that they'd arrive.
pub spec fn Rejection.is_true(self, plan: Plan) -> Bool {
  plan.stay.has(@hour) and match @reason {
    :unwanted(objection) => @hour == plan.stay.arrive and objection.is_true(plan.crew, @cove)
    :unsafe(check) => plan.berth(@cove).failure_in(@hour) == check
  }
}

// A berth is slow to work out, so a verdict keeps the one that it was reached on.
pub type Verdict = listed(Berth) | unwanted(Objection) | unsafe(Berth, Fault)

pub fn verdict_on(plan: Plan, cove: Cove) -> Verdict {
  claim (result is :listed(_)) == is_acceptable(plan, cove)
  claim if result is :listed(berth) | :unsafe(berth, _) { identical(berth, plan.berth(cove)) }

  if crew.objection_to(plan.crew, cove) is some(objection) { return :unwanted(objection) }
  berth = plan.berth(cove)
  if berth.first_fault() is some(fault) { :unsafe(berth, fault) } else { :listed(berth) }
}

pub fn is_listed(plan: Plan, cove: Cove) -> Bool { verdict_on(plan, cove) is :listed(_) }

pub fn rejection_of(plan: Plan, cove: Cove) -> Rejection? {
  claim (result is none) == is_acceptable(plan, cove)
  claim if result is some(rejection) { rejection.cove == cove and rejection.is_true(plan) }

  // Nothing had gone wrong before the hour that's named.
  claim if result is some(rejection) {
    every hour in plan.stay.arrive..rejection.hour {
      every check: Check { plan.berth(cove).passes(check, hour) }
    }
  }

  match verdict_on(plan, cove) {
    :listed(_) => none
    :unwanted(objection) => Rejection { cove, hour: plan.stay.arrive, reason: :unwanted(objection) }
    :unsafe(_, fault) => Rejection { cove, hour: fault.hour, reason: :unsafe(fault.check) }
  }
}

pub data Shortlist { kept: List<Cove>, rejected: List<Rejection> }

// The calmer cove is the better one, and of two that are as calm as each other, the nearer.
spec fn is_no_worse(plan: Plan, cove: Cove, other: Cove) -> Bool {
  (waves, others) = (worst_waves(plan, cove), worst_waves(plan, other))
  waves < others or waves == others and cove.distance() <= other.distance()
}

// The best cove comes first. Rejections are in the order of their hours.
pub fn narrow(plan: Plan) -> Shortlist {
  claim never panics
  claim every cove: Cove { result.kept.has(cove) == is_acceptable(plan, cove) }
  claim every cove: Cove {
    result.kept.has(cove) != result.rejected.any(it => it.cove == cove)
  }

  claim result.kept.size + result.rejected.size == Cove.all.size
  claim every rejection in result.rejected { rejection_of(plan, rejection.cove) == rejection }

  claim every later in 0..result.kept.size {
    every earlier in 0..later { is_no_worse(plan, result.kept[earlier], result.kept[later]) }
  }

  claim every i in 1..result.rejected.size {
    result.rejected[i - 1].hour <= result.rejected[i].hour
  }

  var kept = List<Cove>(), rejected = List<Rejection>()
  for at, cove in Cove.all {
    // Each cove so far has gone into just one of the lists.
    invariant kept.size + rejected.size == at
    invariant every other: Cove {
      kept.has(other) == (Int(other) < at and is_acceptable(plan, other))
    }

    invariant every other: Cove {
      rejected.any(it => it.cove == other) == (Int(other) < at and not is_acceptable(plan, other))
    }

    match rejection_of(plan, cove) {
      some(rejection) => rejected.push(rejection)
      none => kept.push(cove)
    }
  }

  rejected.sort_by(rejection => rejection.hour)
  Shortlist { kept: calmest_first(plan, kept), rejected }
}

fn calmest_first(plan: Plan, take kept: List<Cove>) -> List<Cove> {
  claim is_permutation(result, old kept) and result.size == old kept.size
  claim every later in 0..result.size {
    every earlier in 0..later { is_no_worse(plan, result[earlier], result[later]) }
  }

  kept.sort_by(cove => (worst_waves(plan, cove), cove.distance()))
  kept
}

fn worst_waves(plan: Plan, cove: Cove) -> Centimetres {
  claim every hour in plan.stay.arrive..plan.stay.leave { waves_at(plan, cove, hour) <= result }
  claim any hour in plan.stay.arrive..plan.stay.leave { waves_at(plan, cove, hour) == result }

  berth = plan.berth(cove)
  berth.waves(berth.worst_hour())
}

// How many coves have passed every hour up to and including this one.
pub fn Shortlist.left_after(self, hour: Int) -> Int {
  @kept.size + @rejected.count(rejection => rejection.hour > hour)
}

pub fn Shortlist.rejection(self, cove: Cove) -> Rejection? {
  @rejected.first_where(rejection => rejection.cove == cove)
}

// Votes can't save a cove that fails.
spec fn would_do_for_all(plan: Plan, cove: Cove) -> Bool {
  is_acceptable(plan, cove) and every friend in plan.crew { friend.votes.has(cove) }
}

// The best of the coves that pass and have everyone's vote.
pub fn agreed(plan: Plan) -> Cove? {
  claim never panics
  claim if result is none {
    every cove: Cove { not would_do_for_all(plan, cove) }
  }

  claim if result is some(cove) { would_do_for_all(plan, cove) }
  claim if result is some(cove) {
    every other: Cove {
      not would_do_for_all(plan, other) or is_no_worse(plan, cove, other)
    }
  }

  narrow(plan).kept.first_where(cove => plan.crew.all(friend => friend.votes.has(cove)))
}

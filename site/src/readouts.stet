// The figures that the strips, the chart and the timeline are drawn from agree with the lists.
import ./clock { Hour }
import ./coves { Cove }
import ./plan { Plan }
import ./rules { is_in_stay, waves_at }
import ./shortlist { narrow }

// The hour that a cove's strip picks out is in the stay, and no hour has higher waves.
pub proof fn strip_shows_the_worst(plan: Plan, cove: Cove, hour: Hour) {
  require is_in_stay(plan, hour)

  spec berth = plan.berth(cove)
  claim berth.waves(hour) == waves_at(plan, cove, hour)
  claim is_in_stay(plan, berth.worst_hour())
  claim waves_at(plan, cove, hour) <= waves_at(plan, cove, berth.worst_hour())
}

// The chart and the close-up look a cove's rejection up. They find none just if it's on the list.
pub proof fn lookup_agrees_with_the_lists(plan: Plan, cove: Cove) {
  spec list = narrow(plan)
  claim (list.rejection(cove) is none) == list.kept.has(cove)
  claim if list.rejection(cove) is some(found) { found.cove == cove and list.rejected.has(found) }
}

// The timeline's count starts with every cove, never rises, and ends with those on the list.
pub proof fn count_falls_to_the_list(plan: Plan, hour: Hour) {
  spec list = narrow(plan)
  claim list.left_after(plan.stay.arrive - 1) == Cove.all.size
  claim list.left_after(hour) <= list.left_after(hour - 1)
  claim list.left_after(plan.stay.leave - 1) == list.kept.size
}

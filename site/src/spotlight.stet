// The cove and the hour that are being looked at.
import ./anchoring { Berth }
import ./clock { Hour }
import ./coves { Cove }
import ./planner

var picked_cove: Cove? = none
var picked_hour = 0

// Until someone picks a cove, it's the best one.
pub live cove: Cove = @picked_cove else planner.list.kept.first() else Cove.all[0]

// The hour stays within the stay, even when that's shortened.
pub live hour: Hour = planner.current.stay.nearest(@picked_hour)

pub live berth: Berth = planner.current.berth(@cove)
pub live blowing = planner.current.forecast[@hour]

pub fn pick_cove(choice: Cove) { @picked_cove = choice }
pub fn pick_hour(choice: Int) { @picked_hour = choice }

// Goes to the hour that matters most for a cove: the one that rules it out, or else its worst.
pub fn inspect(choice: Cove) {
  pick_cove(choice)
  pick_hour(planner.list.rejection(choice)?.hour else planner.current.berth(choice).worst_hour())
}

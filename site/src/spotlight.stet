// The cove and the hour that are being looked at.
import ./advice { Anchored, as_anchored }
import ./clock { Hour }
import ./coves { Cove }
import ./planner

var picked_cove: Cove? = none
var picked_hour = 0
pub var is_playing = false

// Until someone picks a cove, it's the best one.
pub live cove: Cove = @picked_cove else planner.list.kept.first() else Cove.all[0]

// The hour stays within the stay, even when that's shortened.
pub live hour: Hour = planner.current.stay.nearest(@picked_hour)

pub live anchored: Anchored = as_anchored(planner.current, @cove)
pub live blowing = planner.current.forecast[@hour]

pub fn pick_cove(choice: Cove) { @picked_cove = choice }

pub fn pick_hour(choice: Int) {
  @picked_hour = choice
  @is_playing = false
}

// The hour that matters most for a cove is the one that rules it out, or else its worst.
pub fn telling_hour(choice: Cove) -> Hour {
  planner.list.rejection(choice)?.hour else planner.current.berth(choice).worst_hour()
}

live is_last_hour = @hour == planner.current.stay.leave - 1

pub fn play_or_pause() {
  if not @is_playing and @is_last_hour { @picked_hour = 0 }
  @is_playing = not @is_playing
}

task play {
  run while @is_playing

  while not @is_last_hour {
    await sleep(800ms)
    @picked_hour = @hour + 1
  }

  @is_playing = false
}

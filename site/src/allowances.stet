// The winds that may really blow, if the forecast is a little out.
import ./clock { Hour, Stay, hour_count }
import ./wind { Centimetres, Fetches, Forecast, Point, Speed, max_strength }

pub const max_direction = 4
pub const max_timing = 3

pub type Points = Int where 0 <= it <= max_direction
pub type ExtraKnots = Int where 0 <= it <= max_strength
pub type Hours = Int where 0 <= it <= max_timing

// How far out the forecast may be: in points either way, in knots more, and in hours early or late.
pub data Allowances { direction: Points = 0, strength: ExtraKnots = 0, timing: Hours = 0 }

// The strongest wind that's possible in any hour of the stay.
pub fn Allowances.strongest_possible(self, forecast: Forecast, stay: Stay) -> Speed {
  claim every source in 0..hour_count {
    if stay.arrive - @timing <= source < stay.leave + @timing {
      forecast[source].knots + @strength <= result
    }
  }

  claim any source in 0..hour_count {
    stay.arrive - @timing <= source < stay.leave + @timing
      and forecast[source].knots + @strength == result
  }

  var knots: wind.Knots = 0
  for source in max(stay.arrive - @timing, 0)..min(stay.leave + @timing, hour_count) {
    knots = max(knots, forecast[source].knots)
  }

  knots + @strength
}

// Points clockwise.
pub type Turn = Int where -max_direction <= it <= max_direction

// A wind that's possible, with the waves that it raises in some cove. It's the one that's forecast
// for the hour `source`, turned by `turn`, with the strength added.
pub data Blow { from: Point, knots: Speed, waves: Centimetres, source: Hour, turn: Turn }

pub fn Blow.text(self) -> Text { "{@from.label} {@knots} kn" }

fn Allowances.blow(self, forecast: Forecast, fetches: Fetches, source: Hour, turn: Turn) -> Blow {
  from = forecast[source].from.turned(turn)
  knots = forecast[source].knots + @strength
  Blow { from, knots, waves: wind.wave_height(knots, fetches[Int(from)]), source, turn }
}

// Whether this hour should be judged on this wind rather than the other.
fn Blow.outranks(self, other: Blow, hour: Hour) -> Bool {
  if @waves != other.waves { return @waves > other.waves }
  if @knots != other.knots { return @knots > other.knots }
  if @source != other.source {
    return ((@source - hour).abs(), @source) < ((other.source - hour).abs(), other.source)
  }

  (@turn.abs(), -@turn) < (other.turn.abs(), -other.turn)
}

// The wind that an hour is judged on, in a cove that has these fetches.
pub fn Allowances.judge(self, forecast: Forecast, fetches: Fetches, hour: Hour) -> Blow {
  claim @allow(hour, result.source, result.turn)
  claim result == @blow(forecast, fetches, result.source, result.turn)
  claim every source: Hour {
    every turn: Turn {
      if @allow(hour, source, turn) {
        not @blow(forecast, fetches, source, turn).outranks(result, hour)
      }
    }
  }

  var worst = @blow(forecast, fetches, hour, 0)
  for source in max(hour - @timing, 0)..=min(hour + @timing, hour_count - 1) {
    // None of the winds from earlier hours outranks the worst so far.
    invariant every earlier: Hour {
      every turn: Turn {
        if earlier < source and @allow(hour, earlier, turn) {
          not @blow(forecast, fetches, earlier, turn).outranks(worst, hour)
        }
      }
    }

    blow = @roughest_turn(forecast, fetches, source, hour)
    if blow.outranks(worst, hour) { worst = blow }
  }

  worst
}

fn Allowances.roughest_turn(
  self,
  forecast: Forecast,
  fetches: Fetches,
  source: Hour,
  hour: Hour,
) -> Blow {
  claim result.turn.abs() <= @direction and result == @blow(forecast, fetches, source, result.turn)
  claim every turn in -@direction..=@direction {
    not @blow(forecast, fetches, source, turn).outranks(result, hour)
  }

  var worst = @blow(forecast, fetches, source, -@direction)
  for turn in 1 - @direction..=@direction {
    blow = @blow(forecast, fetches, source, turn)
    if blow.outranks(worst, hour) { worst = blow }
  }

  worst
}

spec fn Allowances.allow(self, hour: Hour, source: Hour, turn: Turn) -> Bool {
  (source - hour).abs() <= @timing and turn.abs() <= @direction
}

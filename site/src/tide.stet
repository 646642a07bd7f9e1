// The height of the tide, minute by minute.
import math
import ./clock { Hour, Minute }

// The minutes from one high water to the next.
pub const period = 745

pub const max_height = 500

// Centimetres above chart datum, which is the level that the chart's depths are measured from.
pub type Height = Int where 0 <= it <= max_height

// The night's first high water. There's always one within a period of 16:00.
pub type HighTime = Int where 0 <= it < period

pub data Tide { high_at: HighTime, low: Height, high: Height } where low <= high

type Thousandths = Int where 0 <= it <= 1000

// How full the tide is at each minute after high water, which follows a cosine.
const fullness: List<Thousandths> = List.filled_by(period, minute => {
  angle = math.tau * F64(minute) / F64(period)
  (500.0 + 500.0 * angle.cos()).round().to_int_clamped(0, 1000)
})

pub fn Tide.height(self, minute: Minute) -> Height {
  claim @low <= result <= @high

  @low + (@high - @low) * fullness[(minute - @high_at).floor_mod(period)] / 1000
}

// The lowest and the highest water over some stretch of time.
pub data Span { low: Height, high: Height } where low <= high

// The tide may turn in the middle of an hour, so this looks at every minute, and at both ends.
pub fn Tide.during(self, hour: Hour) -> Span {
  claim every minute in hour * 60..=hour * 60 + 60 { result.low <= @height(minute) <= result.high }
  claim any minute in hour * 60..=hour * 60 + 60 { @height(minute) == result.low }
  claim any minute in hour * 60..=hour * 60 + 60 { @height(minute) == result.high }

  start = hour * 60
  var low = @height(start), high = low
  for minute in start..=start + 60 {
    low = min(low, @height(minute))
    high = max(high, @height(minute))
  }

  Span { low, high }
}

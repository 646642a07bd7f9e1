// Forecasts, made from a few readings through the night.
import ./clock { Hour }
import ./wind { Forecast, Point, Wind, point_count }

pub data Reading { hour: Hour, wind: Wind }

// Fills in the hours between the readings, which may be in any order. Before the first and after
// the last, the wind stays as it is. It fails if there's no telling which way the wind turns.
pub fn forecast_from(readings: [Reading]) -> Forecast {
  require not readings.is_empty()

  in_order = readings.sorted_by(reading => reading.hour)
  for i in 1..in_order.size {
    (first, second) = (in_order[i - 1], in_order[i])
    is_opposite = (Int(second.wind.from) - Int(first.wind.from)).abs() == point_count / 2
    if is_opposite and second.hour - first.hour > 1 {
      fail Trouble.right_about(first.hour, second.hour)
    }
  }

  List.filled_by(clock.hour_count, hour => {
    earlier = in_order.last_where(reading => reading.hour <= hour) else return in_order[0].wind
    later = in_order.first_where(reading => reading.hour > hour) else return earlier.wind
    blend(earlier.wind, later.wind, F64(hour - earlier.hour) / F64(later.hour - earlier.hour))
  })
}

// The wind turns the shorter way round.
fn blend(first: Wind, second: Wind, share: F64) -> Wind {
  clockwise = (Int(second.from) - Int(first.from)).floor_mod(point_count)
  turn = if clockwise > point_count / 2 { clockwise - point_count } else { clockwise }
  Wind {
    from: Point.all[(Int(first.from) + part_of(turn, share)).floor_mod(point_count)],
    knots: first.knots + part_of(second.knots - first.knots, share),
  }
}

fn part_of(change: Int, share: F64) -> Int { (F64(change) * share).round().to_int_clamped() }

pub type Trouble =
  | empty
  | unreadable(line: Int)
  | outside_night(line: Int)
  | too_strong(line: Int)
  | repeated(line: Int)
  | right_about(from: Hour, to: Hour)

// Reads a forecast that has a line such as "18:00 SW 12" for each reading.
pub fn parse(text: Str) -> Forecast {
  var readings = List<Reading>()
  for index, line in text.lines() {
    if line.is_blank() { continue }
    reading = parse_reading(line, index + 1)
    if readings.any(other => other.hour == reading.hour) { fail Trouble.repeated(index + 1) }
    readings.push(reading)
  }

  if readings.is_empty() { fail Trouble.empty }
  forecast_from(readings)
}

fn parse_reading(line: Str, number: Int) -> Reading {
  lowered = line.lower_ascii()
  [time, direction, speed] = (lowered.trim().strip_suffix("kn") else lowered).words().list()
    else fail Trouble.unreadable(number)
  clock_hour = parse_clock_hour(time) else fail Trouble.unreadable(number)
  from = Point.from_name(direction) else fail Trouble.unreadable(number)
  knots = speed.parse_digits(10) else fail Trouble.unreadable(number)
  Reading {
    hour: clock.hour_at(clock_hour) else fail Trouble.outside_night(number),
    wind: Wind { from, knots: wind.Knots.of(knots) else fail Trouble.too_strong(number) },
  }
}

// Reads "18", "18:00" or "1800" as an hour from 0 to 23. Midnight may be written as 24.
fn parse_clock_hour(time: Str) -> Int? {
  digits = time.strip_suffix(":00")
    else if time.size == 4 { try time.strip_suffix("00") } else { time }
  hour = try digits.parse_digits(10)
  if hour <= 24 { hour % 24 } else { none }
}

pub fn write(forecast: Forecast) -> Text {
  List
    .filled_by(forecast.size, hour => "{clock.hour_text(hour)} {forecast[hour].text()}")
    .join("\n")
}

pub table Sample | title: Str      | readings: Str {
  cold_front     | "Cold front"    | "16 SSW 10\n21 SW 16\n01 W 24\n04 NW 21\n09 N 12"
  sea_breeze     | "Settled night" | "16 S 11\n21 SSE 4\n01 NE 3\n05 NNE 7\n09 E 4"
  backing        | "Backing wind"  | "16 WSW 9\n21 S 14\n02 SE 19\n06 E 20\n09 NE 17"
  gale           | "Rising gale"   | "16 S 16\n22 SW 27\n03 WSW 38\n09 W 30"
}

pub fn Sample.forecast(self) -> Forecast {
  parse(@readings) catch _ { panic("a sample is mistyped") }
}

fn winds(text: Str, from: Int, to: Int) -> List<Text> { parse(text)[from..to].map(w => w.text()) }

test "the hours between two readings are blended, and those outside them are held" {
  expect winds("21:00 W 18\n\n17 sw 10kn", 0, 7)
    == ["SW 10 kn", "SW 10 kn", "WSW 12 kn", "WSW 14 kn", "W 16 kn", "W 18 kn", "W 18 kn"]
}

test "the wind turns the short way, through north and past midnight" {
  expect winds("23 NNW 9\n1 NNE 5", 7, 10) == ["NNW 9 kn", "N 7 kn", "NNE 5 kn"]
  expect winds("23 NNE 5\n1 NNW 5", 7, 10) == ["NNE 5 kn", "N 5 kn", "NNW 5 kn"]
}

test "typed readings hold in their own hours, and the wind between two stays between them" (
  given: List<Reading>,
  last: Reading,
) {
  var readings: List<Reading> = [last]
  for reading in given {
    if readings.all(other => other.hour != reading.hour) { readings.push(reading) }
  }

  lines = readings.map(it => "{(16 + it.hour) % 24} {it.wind.from.label} {it.wind.knots}")
  readings.sort_by(reading => reading.hour)
  for i in 1..readings.size {
    (first, second) = (readings[i - 1], readings[i])
    if points_apart(first.wind, second.wind) == 8 and first.hour + 1 != second.hour {
      expect parse(lines.join("\n")) fails :right_about(first.hour, second.hour)
      return
    }
  }

  forecast = parse(lines.join("\n"))
  for reading in readings { expect forecast[reading.hour] == reading.wind }
  for i in 1..readings.size {
    (first, second) = (readings[i - 1].wind, readings[i].wind)
    for blowing in forecast[readings[i - 1].hour..readings[i].hour] {
      expect min(first.knots, second.knots) <= blowing.knots <= max(first.knots, second.knots)
      expect points_apart(first, blowing) + points_apart(blowing, second)
        == points_apart(first, second)
    }
  }
}

fn points_apart(one: Wind, other: Wind) -> Int {
  apart = (Int(one.from) - Int(other.from)).abs()
  min(apart, 16 - apart)
}

fn mirrored(from: Point) -> Point { Point.all[(16 - Int(from)) % 16] }

fn points_filled_in(first: Point, second: Point, hours_later: Int) -> List<Point>? {
  forecast = parse("16 {first.label} 9\n{(16 + hours_later) % 24} {second.label} 9") catch _ {
    return none
  }

  forecast.map(blowing => blowing.from)
}

// A guess at which way the wind turns would favour the east or the west.
test "swapping east for west in the readings does just that to the forecast" {
  (first, second) = (each(Point.all), each(Point.all))
  for hours_later in 1..clock.hour_count {
    expect points_filled_in(mirrored(first), mirrored(second), hours_later)
      == points_filled_in(first, second, hours_later).map(all => all.map(from => mirrored(from)))
  }
}

test "only opposite points with an hour to fill in between them are refused" {
  (first, second) = (each(Point.all), each(Point.all))
  for hours_later in 1..clock.hour_count {
    expect (points_filled_in(first, second, hours_later) is none)
      == ((first.degrees() - second.degrees()).abs() == 180.0 and hours_later >= 2)
  }
}

test "the earliest turn right about is named, even in a calm, once every line is in order" {
  expect parse("05 S 9\n01 N 9\n23 E 0\n21 W 0") fails :right_about(5, 7)
  expect parse("18 S 15\n06 N 15\n07 N") fails :unreadable(3)
  expect parse("18 S 15\n06 N 15\n12 N 15") fails :outside_night(3)
  expect parse("18 S 15\n06 N 15\n07 N 51") fails :too_strong(3)
  expect parse("18 S 15\n06 N 15\n06 N 15") fails :repeated(3)
}

test "a mistake is named with its line" {
  expect parse(" \n") fails :empty
  expect parse("18 SW 12\n\n19 SWW 12") fails :unreadable(3)
  expect parse(
    each("18:30 SW 12", "18 SW", "18 SW -3", "18 SW 12 20", "42 SW 12")
  ) fails :unreadable(1)
  expect parse(each("10 SW 12", "15 SW 12")) fails :outside_night(1)
  expect parse("18 SW 51") fails :too_strong(1)
  expect parse("18 SW 12\n18:00 N 30") fails :repeated(2)
}

// The hour of the night that a line with this time is for.
fn hour_read(time: Str) -> Int { parse_reading("{time} SW 12", 1).hour }

test "each way to write an hour means that hour, and only the daytime isn't tonight" {
  hour = each(0..=24)
  for time in [
    "{hour}",
    hour.zero_pad(2),
    "{hour}:00",
    "{hour.zero_pad(2)}:00",
    "{hour.zero_pad(2)}00",
  ] {
    if 10 <= hour <= 15 {
      expect hour_read(time) fails :outside_night(1)
    } else {
      expect hour_read(time) == (hour + 8) % 24
    }
  }
}

test "no other time or number is taken for an hour, or said not to be tonight" {
  for hour in 0..100 {
    for minute in 0..100 {
      if hour <= 24 and minute == 0 { continue }
      for mark in ["", ":"] {
        expect hour_read("{hour.zero_pad(2)}{mark}{minute.zero_pad(2)}") fails :unreadable(1)
      }
    }
  }

  for number in 25..1000 { expect hour_read("{number}") fails :unreadable(1) }
  for time in ["18000", "01800", "1800:00", "+600", "-100", "99999999999999999900"] {
    expect hour_read(time) fails :unreadable(1)
  }
}

test "a forecast reads back as it was written" (blowing: [Wind; 18]) {
  forecast: Forecast = blowing.map(it => it)
  expect parse(write(forecast)) == forecast
}

test "no text makes the reader panic" (text: Text) {
  _ = parse(text) catch _ { return }
}

expect each(Sample.all).forecast().size == clock.hour_count

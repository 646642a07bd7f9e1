import ./wind { Wind }

// High water is at 17:30 and 05:55, and low water at 23:42.
const springs = Tide { high_at: 90, low: 40, high: 440 }

fn rising_wind() -> Forecast {
  List.filled_by(hour_count, hour => Wind { from: :w, knots: hour })
}

test "a whole night takes in both turns of the tide" {
  night = Night(Stay { arrive: 0, leave: 18 }, springs, rising_wind())
  expect (night.low_hour, night.lowest()) == (7, 40)
  expect (night.high_hour, night.highest()) == (1, 440)
  expect night.strongest_forecast() == 17
}

test "water and wind from before the boat arrives, or after it leaves, don't count" {
  night = Night(Stay { arrive: 8, leave: 10 }, springs, rising_wind())
  expect night.lowest() == springs.height(8 * 60)
  expect night.highest() == springs.height(10 * 60)
  expect night.strongest_forecast() == 9
}

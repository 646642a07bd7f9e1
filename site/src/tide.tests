const springs = Tide { high_at: 90, low: 40, high: 440 }

test "the tide is full at high water, out half a period later, and full again after a whole one" {
  expect springs.height(90) == 440
  expect springs.height(90 + 372) == 40
  expect springs.height(90 + 745) == 440
}

test "the tide keeps to the sailor's rule of twelfths, within 7 cm" {
  for hours, twelfths in [0, 1, 3, 6, 9, 11, 12] {
    expect (springs.height(90 + hours * 62) - (440 - 400 * twelfths / 12)).abs() <= 7
  }
}

test "the tide rises to high water as it falls from it" {
  minutes = each(0..=90)
  expect springs.height(90 - minutes) == springs.height(90 + minutes)
}

test "an hour in which the tide turns is judged by the turn, and not by its ends" {
  expect springs.height(60) == 433 and springs.height(120) == 433
  expect springs.during(1) == Span { low: 433, high: 440 }
  expect springs.height(420) > 40 and springs.height(480) > 40
  expect springs.during(7).low == 40
}

test "any tide follows a cosine of 12 h 25 min, at every minute of the night" (water: Tide) {
  for minute in 0..=18 * 60 {
    turn = (F64(minute - water.high_at) * 6.283185307 / (12.0 * 60.0 + 25.0)).cos()
    exact = F64(water.low) + F64(water.high - water.low) * (1.0 + turn) / 2.0

    // The curve is kept to a thousandth of the range, and the height is rounded down.
    expect exact - 1.26 < F64(water.height(minute)) < exact + 0.26
  }
}

import ./wind { Wind }

fn steady(from: Point, knots: wind.Knots) -> Forecast {
  List.filled(hour_count, Wind { from, knots })
}

// Over 1,444 m the waves have as many centimetres as the wind has knots. Elsewhere there are none.
fn open_to(points: [Point]) -> Fetches {
  Point.all.map(point => if points.has(point) { 1444 } else { 0 })
}

test "a wind is turned as far as the direction allows, either way and through north" {
  (open, turn) = each((Point.nw, -3), (Point.e, 3))
  winds = steady(:nne, 10)
  expect Allowances { direction: 3 }.judge(winds, open_to([open]), 5)
    == Blow { from: open, knots: 10, waves: 10, source: 5, turn }
  expect Allowances { direction: 2 }.judge(winds, open_to([open]), 5)
    == Blow { from: :nne, knots: 10, waves: 0, source: 5, turn: 0 }
}

test "a wind reaches as many hours as the timing allows, and doesn't wrap round the night" {
  source = each(0, 8, 17)
  var winds = steady(:w, 10)
  winds[source] = Wind { from: :n, knots: 5 }
  for hour in 0..hour_count {
    expect Allowances { timing: 3 }.judge(winds, open_to([:n]), hour).source
      == if (hour - source).abs() <= 3 { source } else { hour }
  }
}

test "ties go to the stronger wind, the nearer hour, the earlier, the smaller turn and clockwise" {
  wide = Allowances { direction: 2, timing: 2 }
  var winds = steady(:n, 10)
  expect wide.judge(winds, open_to([:nw, :ne]), 5).from == :ne
  expect wide.judge(winds, open_to([:nnw, :ne]), 5).from == :nnw

  // With no open water, all winds raise the same waves.
  for (stronger, judged) in [(7, 7), (3, 3), (6, 6), (4, 4)] {
    winds[stronger].knots = 11
    expect wide.judge(winds, open_to([]), 5).source == judged
  }

  // The hour is settled before the turn.
  winds[6].from = :nne
  expect wide.judge(winds, open_to([:nne]), 5)
    == Blow { from: :nne, knots: 11, waves: 11, source: 4, turn: 1 }
}

test "waves tie in whole centimetres, so a little more open water doesn't turn the wind" {
  var fetches = open_to([:nne])
  fetches[Int(Point.n)] = 1300
  expect Allowances { direction: 1 }.judge(steady(:n, 10), fetches, 5).from == :n
}

test "the strongest wind counts the hours within the timing of the stay, and may be over 50 kn" {
  source = each(0..hour_count)
  var winds = steady(:w, 10)
  winds[source].knots = 50
  expect Allowances { strength: 15, timing: 2 }.strongest_possible(winds, Stay {
    arrive: 4,
    leave: 12,
  }) == if 2 <= source <= 13 { 65 } else { 25 }
}

import ./clock { Stay }
import ./tide { Tide }
import ./wind { Wind }

// High water is at 17:30 and 05:55, and low water at 23:42.
const springs = Tide { high_at: 90, low: 40, high: 440 }

fn breeze() -> wind.Forecast { List.filled(clock.hour_count, Wind { from: :w, knots: 15 }) }

// A cove that's open only to the north, from 20:00 to 08:00.
fn snug(winds: wind.Forecast = breeze()) -> Berth {
  Berth(
    Site {
      depth: 300,
      shore: 20_000,
      fetches: Point.all.map(p => if p == :n { 10_000 } else { 100 }),
    },
    Boat { draft: 170, chain: 50, length: 10 },
    Night(Stay { arrive: 4, leave: 16 }, springs, winds),
    Caution { margin: 0, wave_limit: 40 },
  )
}

test "each check compares the figures that a skipper would work out" {
  var berth = snug()
  berth.caution.margin = 25
  expect berth.first_fault() is none

  // The depth needed is (1.7 + 0.3 + 0.02 for waves) × 1.25, and there's 3.0 + 0.4 at low water.
  expect berth.measure(:depth, 7) == Measure { need: 253, have: 340 }

  // The chain is 4 × (3.0 + 4.4 + 1.0) × 1.25.
  expect berth.measure(:chain, 13) == Measure { need: 4200, have: 5000 }

  // The swing is √(42² − 4.4²) + 10, and 0.87 m to spare is 29 m of a 100 m slope.
  expect berth.measure(:swing, 7) == Measure { need: 5177, have: 12_900 }

  // The waves are 15 × √100 / 38, or 4 cm, and the margin makes that 5.
  expect berth.measure(:shelter, 7) == Measure { need: 5, have: 40 }
}

test "one centimetre too little, for a few minutes at low water, rules a cove out" {
  var berth = snug()
  berth.site.depth = 162
  expect berth.first_fault() is none
  berth.site.depth = 161
  expect berth.first_fault() == Fault { hour: 7, check: :depth }
}

test "chain that's enough on arrival is found short as the tide rises" {
  var berth = snug()
  berth.boat.chain = 34
  expect berth.first_fault() is none
  berth.boat.chain = 33
  expect berth.first_fault() == Fault { hour: 13, check: :chain }

  // This runs short once the tide is above 4.0 m, which is at 04:39.
  berth.boat.chain = 32
  expect berth.first_fault() == Fault { hour: 12, check: :chain }
}

test "the swinging circle meets the shallows as the tide falls" {
  var berth = snug()

  // The swing is 43.7 m, and the room is less once the tide is below 0.71 m, which is at 22:36.
  berth.site.shore = 5_600
  expect berth.first_fault() == Fault { hour: 6, check: :swing }
}

test "a wind that blows in for just one hour rules a cove out, if the boat is there" {
  hour = each(0..clock.hour_count)
  var winds = breeze()
  winds[hour] = Wind { from: :n, knots: 16 }
  expect snug(winds).first_fault()
    == if 4 <= hour < 16 { Fault { hour, check: :shelter } } else { none }
}

test "a cove with too little chain isn't blamed for the swing of chain that isn't aboard" {
  var berth = snug()
  berth.boat.chain = 30
  expect berth.least_chain() == 3000
}

test "the worst hour has the highest waves, and then the strongest wind, and then comes first" {
  var winds = breeze()
  expect snug(winds).worst_hour() == 4
  winds[9] = Wind { from: :w, knots: 13 }
  winds[4] = Wind { from: :w, knots: 12 }
  expect snug(winds).worst_hour() == 5
  winds[10] = Wind { from: :n, knots: 5 }
  winds[11] = Wind { from: :w, knots: 30 }
  winds[17] = Wind { from: :n, knots: 30 }
  expect snug(winds).worst_hour() == 10
}

test "the chain is set for the strongest possible wind, though another raises the waves" {
  var winds = breeze()
  winds[16] = Wind { from: :w, knots: 19 }
  winds[15] = Wind { from: :n, knots: 5 }
  Berth { site, boat, night, caution, .. } = snug(winds)
  berth = Berth(site, boat, night, Caution {
    ..caution,
    allowances: Allowances { strength: 2, timing: 1 },
  })

  // N 7 kn raises 19 cm in the last hour, and W 21 kn only 6 cm. The chain is 5 × (3.0 + 4.4 +
  // 1.0).
  expect (berth.judged_winds[15].text(), berth.waves(15)) == ("N 7 kn", 19)
  expect (berth.strongest_possible, berth.least_chain()) == (21, 4200)
  expect berth.worst_hour() == 14
}

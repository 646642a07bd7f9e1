// README.md's rules worked out the slow way, to the centimetre, for tests to compare with. Of the
// page's code it only uses the tide's height and each cove's measurements, which have their own
// tests.
import ./coves { Cove }
import ./plan { Plan }
import ./wind { Point }

pub data Possible { from: Point, knots: Int, source: Int, turn: Int }

pub data Kept {
  cove: Cove,
  waves: List<Int>,
  worst_hour: Int,
  worst_waves: Int,

  // The chain that the cove is judged on, and the chain that the crew are told to let out.
  least_metres: Int,
  chain_metres: Int,

  // The next mark or the chain's end, if the boat has no room to swing on that.
  too_long_metres: Int?,
}

pub data Refused { cove: Cove, hour: Int, why: Text }
pub data Reckoning { kept: List<Kept>, refused: List<Refused> }

pub fn reckon(given: Plan) -> Reckoning {
  tides = List.filled_by(18 * 60 + 1, minute => Int(given.tide.height(minute)))
  var kept = List<Kept>(), refused = List<Refused>()
  for cove in Cove.all {
    least_metres = least_chain(given, cove, tides)
    if refusal(given, cove, tides, least_metres) is some(found) {
      refused.push(found)
      continue
    }

    hours = List.filled_by(given.stay.leave - given.stay.arrive, i => given.stay.arrive + i)
    worst_hour = hours.min_by(
      hour => (-waves(given, cove, hour), -judged(given, cove, hour).knots, hour)
    ) else panic("a stay has hours")
    longer = longer_length(given, least_metres)
    why_not = refusal(given, cove, tides, longer)?.why
    kept.push(Kept {
      cove,
      waves: hours.map(hour => waves(given, cove, hour)),
      worst_hour,
      worst_waves: waves(given, cove, worst_hour),
      least_metres,
      chain_metres: if why_not is none { longer } else { least_metres },
      too_long_metres: if why_not == "No room to swing" { longer } else { none },
    })
  }

  Reckoning {
    kept: kept.sorted_by(it => (it.worst_waves, it.cove.distance())),
    refused: refused.sorted_by(it => it.hour),
  }
}

pub fn Reckoning.keeps(self, cove: Cove) -> Bool { @kept.any(it => it.cove == cove) }

pub fn Reckoning.agreed(self, given: Plan) -> Kept? {
  @kept.first_where(it => given.crew.count(friend => friend.votes.has(it.cove)) == 4)
}

fn refusal(given: Plan, cove: Cove, tides: [Int], chain_metres: Int) -> Refused? {
  for friend in given.crew {
    hour = given.stay.arrive
    if cove.distance() > friend.furthest { return Refused { cove, hour, why: "Too far" } }
    for comfort in friend.wants {
      if not cove.comforts().has(comfort) {
        return Refused { cove, hour, why: "No {comfort.label}" }
      }
    }
  }

  percent = 100 + given.caution.margin
  shore = cove.site().shore
  to_one = scope(given)
  for hour in given.stay.arrive..given.stay.leave {
    low = tides[hour * 60..hour * 60 + 61].min() else panic("an hour has minutes")
    high = tides[hour * 60..hour * 60 + 61].max() else panic("an hour has minutes")

    height = waves(given, cove, hour)
    trough = (F64(height) / 2.0).ceil().to_int_clamped()
    depth_needed = ((given.boat.draft + 30 + trough) * percent).ceil_div(100)

    // This is the first whole centimetre that the stern can't get to.
    squared = (chain_metres * 100).pow(2) - (cove.depth + low + 100).pow(2)
    beyond = F64(max(squared, 0)).sqrt().floor().to_int_clamped() + 1 + given.boat.length * 100
    why = if cove.depth + low < depth_needed {
      "Too shallow"
    } else if to_one * (cove.depth + high + 100) * percent > given.boat.chain * 10_000 {
      "Not enough chain"
    } else if beyond > shore or 2 * cove.depth * (shore - beyond) < (depth_needed - low) * shore {
      "No room to swing"
    } else if height * percent > given.caution.wave_limit * 100 {
      "Too exposed"
    } else {
      continue
    }

    return Refused { cove, hour, why }
  }

  none
}

fn scope(given: Plan) -> Int {
  var strongest = 0
  for hour in given.stay.arrive..given.stay.leave {
    for blowing in possible_winds(given, hour) { strongest = max(strongest, blowing.knots) }
  }

  [3, 4, 5, 7, 8, 8, 8][max(strongest - 1, 0) / 10]
}

fn least_chain(given: Plan, cove: Cove, tides: [Int]) -> Int {
  highest = tides[given.stay.arrive * 60..given.stay.leave * 60 + 1].max() else panic("no minutes")
  needed = scope(given) * (cove.depth + highest + 100) * (100 + given.caution.margin)
  min(needed.ceil_div(10_000), given.boat.chain)
}

fn longer_length(given: Plan, least_metres: Int) -> Int {
  var metres = least_metres
  while metres % 5 != 0 and metres < given.boat.chain { metres += 1 }
  metres
}

pub fn possible_winds(given: Plan, hour: Int) -> List<Possible> {
  allowed = given.caution.allowances
  var winds = List<Possible>()
  for source, forecast in given.forecast {
    if (source - hour).abs() > allowed.timing { continue }
    for turn in -allowed.direction..=allowed.direction {
      from = Point.all[(Int(forecast.from) + 16 + turn) % 16]
      winds.push(Possible { from, knots: forecast.knots + allowed.strength, source, turn })
    }
  }

  winds
}

pub fn judged(given: Plan, cove: Cove, hour: Int) -> Possible {
  possible_winds(given, hour).min_by(it => {
    (-raised(cove, it), -it.knots, (it.source - hour).abs(), it.source, it.turn.abs(), it.turn < 0)
  }) else panic("an hour has a wind")
}

fn waves(given: Plan, cove: Cove, hour: Int) -> Int { raised(cove, judged(given, cove, hour)) }

pub fn raised(cove: Cove, blowing: Possible) -> Int {
  fetch = F64(cove.site().fetches[Int(blowing.from)])
  (F64(blowing.knots) * fetch.sqrt() / 38.0).ceil().to_int_clamped()
}

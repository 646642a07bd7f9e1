import ./anchoring { Boat, Caution }
import ./clock { Stay }
import ./tide { Tide }
import ./weather
import ./wind { Wind }
import ./wording

// The rules again as a skipper would put them, in metres and for the night as a whole. This gives
// the least of the four safety factors, so it's over 1 for a cove that passes.
fn safety_factor(given: Plan, cove: Cove) -> F64 {
  var lowest = 99.0, highest = 0.0
  for minute in given.stay.arrive * 60..=given.stay.leave * 60 {
    turn = (F64(minute - given.tide.high_at) * 6.283185 / 745.0).cos()
    height =
      (F64(given.tide.low) + F64(given.tide.high - given.tide.low) * (1.0 + turn) / 2.0) / 100.0
    (lowest, highest) = (min(lowest, height), max(highest, height))
  }

  var strongest = 0, waves = 0.01
  for blowing in given.forecast[given.stay.arrive..given.stay.leave] {
    strongest = max(strongest, blowing.knots)
    fetch = F64(cove.site().fetch(blowing.from))
    waves = max(waves, (F64(blowing.knots) * fetch.sqrt().floor() / 38.0).ceil())
  }

  extra = 1.0 + F64(given.caution.margin) / 100.0
  charted = F64(cove.depth) / 100.0
  depth = (F64(given.boat.draft) / 100.0 + 0.3) * extra
  scope = [3.0, 4.0, 5.0, 7.0, 8.0][max(strongest - 1, 0) / 10]
  chain = scope * (charted + highest + 1.0) * extra
  swing = (chain.powi(2) - (charted + lowest + 1.0).powi(2)).sqrt() + F64(given.boat.length)
  room = F64(cove.site().shore) / 100.0 * (1.0 - max(depth - lowest, 0.0) / charted / 2.0)
  min(
    min((charted + lowest) / depth, F64(given.boat.chain) / chain),
    min(room / swing, F64(given.caution.wave_limit) / (waves * extra)),
  )
}

fn expect_plain_answer(given: Plan) {
  kept = narrow(given).kept
  for cove in Cove.all {
    // The rules work in whole centimetres, and two of those are 3% of the shallowest cove.
    factor = safety_factor(given, cove)
    if factor < 0.99 { expect not kept.has(cove) }
    if factor > 1.04 { expect kept.has(cove) }
  }
}

fn with_no_wishes(take given: Plan) -> Plan {
  for edit friend in given.crew { friend.wants = [] }
  given
}

test "any night gives the coves that a plain reckoning gives" (
  boat: Boat,
  caution: Caution,
  stay: Stay,
  water: Tide,
  first: Wind,
  last: Wind,
) {
  forecast = weather.forecast_from([
    weather.Reading { hour: 3, wind: first },
    weather.Reading { hour: 14, wind: last },
  ])
  expect_plain_answer(Plan {
    ..with_no_wishes(plan.example),
    boat,
    caution,
    stay,
    tide: water,
    forecast,
  })
}

// Generated boats seldom pass anywhere, so this stays near the example, where it's close.
test "each sample night gives the coves that a plain reckoning gives, at every margin" {
  var given = with_no_wishes(plan.example)
  given.forecast = each(weather.Sample.all).forecast()
  for margin in 0..=100 by 5 {
    given.caution.margin = margin
    expect_plain_answer(given)
  }
}

test "the example night narrows hour by hour, for every kind of reason" {
  list = narrow(plan.example)
  expect list.kept == [:kettle_pool, :port_ellery, :lantern_bay, :curlew_bight]
  expect list.rejected.map(it => (it.cove, it.hour, it.reason)) == [
    (:monks_bay, 2, :unsafe(:shelter)),
    (:far_sands, 2, :unwanted(:lacks(2, :walk))),
    (:seal_haven, 3, :unsafe(:shelter)),
    (:heron_creek, 4, :unsafe(:depth)),  // It needs 1.8 m of tide, which goes at 20:02.
    (:smugglers_hole, 4, :unsafe(:swing)),
    (:oyster_lagoon, 5, :unsafe(:depth)),  // It needs 0.7 m, which goes at 21:43.
    (:priests_deep, 11, :unsafe(:chain)),  // The chain allows 3.56 m, which comes at 03:52.
    (:north_wick, 12, :unsafe(:shelter)),
  ]
  expect [2, 3, 11, 12].map(hour => list.left_after(hour)) == [10, 9, 5, 4]
}

test "a cove is agreed by all four votes, and only while it passes" {
  var given = plan.example
  for seat in 0..3 { given.crew[seat].votes = [:lantern_bay, :seal_haven] }
  expect agreed(given) is none
  given.crew[3].votes = [:seal_haven, :lantern_bay]
  expect agreed(given) == :lantern_bay
  given.crew[0].furthest = 20
  expect agreed(given) is none
}

test "the swing is judged on the whole metres of chain that the crew are told to let out" {
  var given = plan.example
  given.boat = Boat { draft: 150, chain: 55, length: 5 }
  given.caution.margin = 15

  // High water calls for 5 × (2.6 + 3.8 + 1.0) × 1.15, or 42.55 m, on which the boat would swing
  // 47.36 m in 47.40 m of room. On 43 m it swings 47.81 m.
  expect wording.chain_out(given.berth(:smugglers_hole)) == "43 m"
  expect rejection_of(given, :smugglers_hole)?.reason == :unsafe(:swing)
}

test "of two coves that are as calm as each other, the nearer is listed first, and is agreed" {
  // With no wind, every cove is as calm as any other.
  var given = with_no_wishes(plan.example)
  for edit blowing in given.forecast { blowing.knots = 0 }
  expect narrow(given).kept.map(cove => cove.distance()) == [8, 11, 16, 17, 17, 18, 23, 26, 26, 29]

  // Seal Haven comes before Port Ellery in the table, but is further away.
  for edit friend in given.crew { friend.votes = [:seal_haven, :port_ellery] }
  expect agreed(given) == :port_ellery
}

import ./advice { as_anchored }
import ./allowances { Allowances }
import ./anchoring { Boat, Caution }
import ./clock { Stay }
import ./drawn { plan_with_a_choice, plan_with_allowances }
import ./reckoning { reckon }
import ./tide { Tide }
import ./weather
import ./wind { Wind }
import ./wording

fn expect_plain_answer(given: Plan) {
  list = narrow(given)
  plain = reckon(given)
  expect list.kept == plain.kept.map(it => it.cove)
  expect list.rejected.map(it => (it.cove, Int(it.hour), wording.headline(it.reason)))
    == plain.refused.map(it => (it.cove, it.hour, it.why))
  expect agreed(given) == plain.agreed(given)?.cove
  for kept in plain.kept {
    berth = given.berth(kept.cove)
    expect (Int(berth.worst_hour()), Int(berth.least_chain()))
      == (kept.worst_hour, kept.least_metres * 100)
    expect as_anchored(given, kept.cove).advice.let_out == kept.chain_metres * 100
  }
}

fn with_no_wishes(take given: Plan) -> Plan {
  for edit friend in given.crew { friend.wants = [] }
  given
}

test "any night gives the coves that a plain reckoning gives" (
  boat: Boat,
  caution: Caution,
  stay: Stay,
  water: Tide,
  first: Wind,
  last: Wind,
) {
  // Opposite winds can't be blended, so one gives way to the other at once.
  forecast = weather.forecast_from([
    weather.Reading { hour: 3, wind: first },
    weather.Reading { hour: 14, wind: last },
  ]) catch :right_about(_, _) {
    List.filled_by(clock.hour_count, hour => if hour < 9 { first } else { last })
  }

  expect_plain_answer(Plan {
    ..with_no_wishes(plan.example),
    boat,
    caution,
    stay,
    tide: water,
    forecast,
  })
}

// Generated boats seldom pass anywhere, so this stays near the example, where it's close.
test "each sample night gives the coves that a plain reckoning gives, at every margin" {
  var given = with_no_wishes(plan.example)
  given.forecast = each(weather.Sample.all).forecast()
  for margin in 0..=100 by 5 {
    given.caution.margin = margin
    expect_plain_answer(given)
  }
}

test "a plan with a choice of coves gives what a plain reckoning gives" (seed: u32) {
  expect_plain_answer(plan_with_a_choice(seed))
}

test "with allowances, the coves and each hour's wind are those of a plain reckoning" (seed: u32) {
  set_time_limit(120s)
  given = plan_with_allowances(seed)
  expect_plain_answer(given)
  for cove in Cove.all {
    for hour, blow in given.berth(cove).judged_winds {
      expect reckoning.judged(given, cove, hour) == reckoning.Possible {
        from: blow.from,
        knots: blow.knots,
        source: blow.source,
        turn: blow.turn,
      }
    }
  }
}

test "the example gives the coves that a plain reckoning gives, at every allowance" {
  set_time_limit(120s)
  var given = plan.example
  (direction, timing) = (each(0..=4), each(0..=3))
  for strength in 0..=15 {
    given.caution.allowances = Allowances { direction, strength, timing }
    expect_plain_answer(given)
  }
}

type Limit = draft | chain | length | margin | wave_limit | low_water

// The plan with one limit made harder by the least that it can be, or none if it's at its end.
fn tightened(take given: Plan, limit: Limit) -> Plan? {
  match limit {
    :draft => given.boat.draft = try anchoring.Draft.of(given.boat.draft + 1)
    :chain => given.boat.chain = try anchoring.ChainMetres.of(given.boat.chain - 1)
    :length => given.boat.length = try anchoring.LengthMetres.of(given.boat.length + 1)
    :margin => given.caution.margin = try anchoring.Percent.of(given.caution.margin + 1)
    :wave_limit =>
      given.caution.wave_limit = try anchoring.WaveLimit.of(given.caution.wave_limit - 1)
    :low_water => given.tide.low = try tide.Height.of(given.tide.low - 1)
  }

  given
}

test "as a limit is tightened, a cove drops out at just the step that a plain reckoning says" {
  limit = each(Limit.all)
  var drops = 0
  for seed in 0..30 {
    var given = plan_with_a_choice(seed)
    count = reckon(given).kept.size
    while tightened(given, limit) is some(harder) {
      if reckon(harder).kept.size < count {
        expect_plain_answer(given)
        expect_plain_answer(harder)
        drops += 1
        break
      }

      given = harder
    }
  }

  expect drops > 0
}

test "the example night narrows hour by hour, for every kind of reason" {
  list = narrow(plan.example)
  expect list.kept == [:kettle_pool, :port_ellery, :lantern_bay, :curlew_bight]
  expect list.rejected.map(it => (it.cove, it.hour, it.reason)) == [
    (:monks_bay, 2, :unsafe(:shelter)),
    (:far_sands, 2, :unwanted(:lacks(2, :walk))),
    (:seal_haven, 3, :unsafe(:shelter)),
    (:heron_creek, 3, :unsafe(:depth)),  // It needs 1.84 m of tide, which goes at 19:59.
    (:smugglers_hole, 4, :unsafe(:swing)),
    (:oyster_lagoon, 5, :unsafe(:depth)),  // It needs 0.75 m, which goes at 21:37.
    (:priests_deep, 11, :unsafe(:chain)),  // The chain allows 3.56 m, which comes at 03:52.
    (:north_wick, 12, :unsafe(:shelter)),
  ]
  expect [2, 3, 11, 12].map(hour => list.left_after(hour)) == [10, 8, 5, 4]
}

test "a cove is agreed by all four votes, and only while it passes" {
  var given = plan.example
  for seat in 0..3 { given.crew[seat].votes = [:lantern_bay, :seal_haven] }
  expect agreed(given) is none
  given.crew[3].votes = [:seal_haven, :lantern_bay]
  expect agreed(given) == :lantern_bay
  given.crew[0].furthest = 20
  expect agreed(given) is none
}

test "the swing is judged on whole metres of chain" {
  var given = plan.example
  given.boat = Boat { draft: 150, chain: 55, length: 5 }
  given.caution.margin = 15

  // High water calls for 5 × (2.6 + 3.8 + 1.0) × 1.15, or 42.55 m, on which the boat would swing
  // 47.36 m in 47.40 m of room. On 43 m it swings 47.81 m.
  expect wording.chain_out(as_anchored(given, :smugglers_hole)) == "43 m"
  expect rejection_of(given, :smugglers_hole)?.reason == :unsafe(:swing)
}

test "of two coves that are as calm as each other, the nearer is listed first, and is agreed" {
  // With no wind, every cove is as calm as any other.
  var given = with_no_wishes(plan.example)
  for edit blowing in given.forecast { blowing.knots = 0 }
  expect narrow(given).kept.map(cove => cove.distance()) == [8, 11, 16, 17, 17, 18, 23, 26, 26, 29]

  // Seal Haven comes before Port Ellery in the table, but is further away.
  for edit friend in given.crew { friend.votes = [:seal_haven, :port_ellery] }
  expect agreed(given) == :port_ellery
}

test "waves that are over the limit by part of a centimetre rule a cove out" {
  var given = plan.example
  given.caution = Caution { margin: 0, wave_limit: 20 }
  given.forecast = List.filled(clock.hour_count, Wind { from: :nw, knots: 27 })

  // The fetch is 837 m, so the waves are 27 × √837 / 38, or 20.56 cm. At 26 kn they're 19.79 cm.
  expect rejection_of(given, :oyster_lagoon)?.reason == :unsafe(:shelter)
  given.forecast = List.filled(clock.hour_count, Wind { from: :nw, knots: 26 })
  expect rejection_of(given, :oyster_lagoon) is none
}

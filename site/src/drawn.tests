// Plans that are drawn at random, and have coves that pass. A plan that's generated from its type
// seldom has any, so it says little about the list, the strips or the vote.
import random { Rng }
import ./allowances { Allowances }
import ./anchoring { Boat, Caution }
import ./clock { Stay, hour_count }
import ./coves { Comfort, Cove }
import ./crew { Friend }
import ./plan { Plan }
import ./reckoning { reckon }
import ./tide { Tide }
import ./wind { Forecast, Point, Wind }

// At least two coves pass, going by the plain reckoning and not by the code that's being tested.
pub fn plan_with_a_choice(seed: Int) -> Plan {
  var rng = random.new(seed)
  loop {
    given = draw_plan(edit rng)
    if reckon(given).kept.size >= 2 { return given }
  }
}

// The same, with allowances, of which each is often zero.
pub fn plan_with_allowances(seed: Int) -> Plan {
  var rng = random.new(seed)
  loop {
    given = draw_plan(edit rng).with_allowances(draw_allowances(edit rng))
    if reckon(given).kept.size >= 2 { return given }
  }
}

// A listed cove has no room to swing on the longer length. That's rare, so each boat is tried.
pub fn plan_with_a_tight_cove(seed: Int) -> Plan {
  var rng = random.new(seed)
  loop {
    var given = plan_with_allowances(rng.below(1_000_000))
    for length in 5..=20 {
      given.boat.length = length
      if reckon(given).kept.any(it => it.too_long_metres is not none) { return given }
    }
  }
}

// No cove passes, though some may if the forecast is right.
pub fn plan_with_no_choice(seed: Int) -> Plan {
  var rng = random.new(seed)
  loop {
    given = draw_plan(edit rng).with_allowances(draw_allowances(edit rng))
    if reckon(given).kept.is_empty() { return given }
  }
}

fn draw_allowances(edit rng: Rng) -> Allowances {
  Allowances {
    direction: if rng.chance(0.7) { rng.between(1, 4) } else { 0 },
    strength: if rng.chance(0.7) { rng.between(1, 15) } else { 0 },
    timing: if rng.chance(0.7) { rng.between(1, 3) } else { 0 },
  }
}

fn draw_plan(edit rng: Rng) -> Plan {
  (one, other) = (rng.between(0, 500), rng.between(0, 500))
  Plan {
    boat: Boat {
      draft: rng.between(30, 400),
      chain: rng.between(5, 150),
      length: rng.between(5, 20),
    },
    caution: Caution { margin: rng.between(0, 100), wave_limit: rng.between(10, 100) },
    stay: Stay { arrive: rng.between(0, 8), leave: rng.between(9, hour_count) },
    tide: Tide { high_at: rng.below(745), low: min(one, other), high: max(one, other) },
    forecast: draw_forecast(edit rng),
    crew: ["Ann", "Bo", "Cy", "Di"].map(name => draw_friend(edit rng, name)),
  }
}

// The wind wanders from hour to hour, and often stays as it was, so that hours and coves tie.
fn draw_forecast(edit rng: Rng) -> Forecast {
  var point = rng.below(16), knots = rng.between(0, 50)
  List.filled_by(hour_count, _ => {
    if rng.chance(0.6) { point = (point + rng.between(-2, 2)).floor_mod(16) }
    if rng.chance(0.6) { knots = (knots + rng.between(-4, 4)).clamp(0, 50) }
    Wind { from: Point.all[point], knots }
  })
}

fn draw_friend(edit rng: Rng, name: Str) -> Friend {
  Friend {
    name,
    furthest: if rng.chance(0.1) { rng.between(2, 5) * 5 } else { 30 },
    wants: Comfort.all.filter(_ => rng.chance(0.03)),
    votes: Cove.all.filter(_ => rng.chance(0.7)),
  }
}

test "drawn plans have every kind of cove, rejection, tie and vote" {
  plans = List.filled_by(200, seed => plan_with_a_choice(seed))
  answers = plans.map(given => reckon(given))
  for cove in Cove.all { expect answers.count(it => it.keeps(cove)) >= 10 }
  for why in [
    "Too far", "No pub", "Too shallow", "Not enough chain", "No room to swing", "Too exposed",
  ] {
    expect answers.count(answer => answer.refused.any(it => it.why == why)) >= 10
  }

  // Some lengths go up to a mark, some to the end of the chain, and some have to stay as they are.
  cards = answers.flat_map(it => it.kept).filter(it => it.least_metres % 5 != 0)
  expect cards.count(it => it.chain_metres % 5 == 0) >= 10
  expect cards.any(it => it.chain_metres % 5 != 0 and it.chain_metres > it.least_metres)
  expect cards.any(it => it.chain_metres == it.least_metres)

  expect answers.count(it => it.kept[0].worst_waves == it.kept[1].worst_waves) >= 10
  expect 50 <= plans.count(given => reckon(given).agreed(given) is not none) <= 170
  expect plans.count(it => it.boat.length > 12 and it.caution.wave_limit > 60) >= 20
}

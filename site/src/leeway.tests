import ./drawn { plan_with_allowances }
import ./reckoning { reckon }

test "the wind to spare is the most strength at which a plain reckoning keeps the cove" {
  set_time_limit(120s)
  var found = Set<Int>()
  for seed in 0..100 {
    given = plan_with_allowances(seed)
    answers = List.filled_by(16, strength => {
      var stronger = copy given
      stronger.caution.allowances.strength = strength
      reckon(stronger)
    })

    for kept in reckon(given).kept {
      spare = wind_to_spare(given, kept.cove)
      expect answers.map(it => it.keeps(kept.cove))
        == List.filled_by(16, strength => strength <= spare)
      found.add(spare)
    }
  }

  expect found.size == 16
}

import ./drawn { plan_with_allowances, plan_with_no_choice }
import ./reckoning { reckon }

test "the wind to spare is the most strength at which a plain reckoning keeps the cove" {
  set_time_limit(120s)
  var found = Set<Int>()
  for seed in 0..100 {
    given = plan_with_allowances(seed)
    answers = List.filled_by(16, strength => {
      var stronger = copy given
      stronger.caution.allowances.strength = strength
      reckon(stronger)
    })

    for kept in reckon(given).kept {
      spare = wind_to_spare(given, kept.cove)
      expect answers.map(it => it.keeps(kept.cove))
        == List.filled_by(16, strength => strength <= spare)
      found.add(spare)

      then = answers[spare].kept.first_where(it => it.cove == kept.cove) else panic("it's kept")
      other_chain: Advice? = if then.chain_metres == kept.chain_metres {
        none
      } else {
        Advice {
          let_out: then.chain_metres * 100,
          too_long: then.too_long_metres.map(it => it * 100),
        }
      }

      expect spare_of(given, kept.cove) == Spare { knots: spare, other_chain }
    }
  }

  expect found.size == 16
}

fn plain_miss(take given: Plan) -> Miss? {
  given.caution.allowances = Allowances { direction: 0, strength: 0, timing: 0 }
  for margin in reverse 0..=given.caution.margin {
    given.caution.margin = margin
    if reckon(given).kept.first() is some(best) { return Miss { cove: best.cove, margin } }
  }

  none
}

test "the nearest miss is the one that's found by trying each margin in turn" {
  set_time_limit(120s)
  var kinds = Set<Text>()
  for seed in 0..300 {
    given = plan_with_no_choice(seed)
    miss = plain_miss(given)
    expect nearest_miss(given) == miss
    kinds.add(match miss {
      none => "none"
      some(it) if it.margin == given.caution.margin => "the crew's margin"
      some(it) if it.margin == 0 => "no margin"
      some(_) => "a smaller margin"
    })
  }

  expect kinds.size == 4
}

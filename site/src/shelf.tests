fn margins_after(margins: [Int]) -> List<Int> {
  var kept = Shelf {}
  for margin in margins {
    var given = plan.example
    given.caution.margin = margin
    kept.keep(Shelved { plan: given, replaced_at: Clock.now() })
  }

  kept.items.map(it => Int(it.plan.caution.margin))
}

test "a plan that's replaced again moves to the front, and takes no more room" {
  expect margins_after([1, 2, 3, 2, 3, 2]) == [2, 3, 1]
}

test "the twenty-first plan pushes off the oldest" {
  expect margins_after(List.filled_by(21, i => i)) == List.filled_by(20, i => 20 - i)
}

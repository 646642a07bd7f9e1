fn easygoing() -> Crew { List.filled(size, Friend { name: " ", furthest: 100 }) }

test "one friend's limit is enough, and a cove that's exactly that far is allowed" {
  var friends = easygoing()
  friends[2].furthest = 8
  expect objection_to(friends, :kettle_pool) is none
  friends[2].furthest = 7
  expect objection_to(friends, :kettle_pool) == :too_far(2)
}

test "a cove has to have everything that anyone wants" {
  var friends = easygoing()
  toggle(edit friends[0].wants, :inn)
  toggle(edit friends[3].wants, :beach)
  expect objection_to(friends, :lantern_bay) is none
  expect objection_to(friends, :port_ellery) == :lacks(3, :beach)
  toggle(edit friends[3].wants, :beach)
  expect objection_to(friends, :port_ellery) is none
}

expect name_of(easygoing(), 1) == "Friend 2"

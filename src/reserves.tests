test "a rare spike doesn't set the reserve, unless every day is to be covered" {
  past: PastCounts = [3, 0, 40, 2, 5, 4, 3, 1, 6, 2]
  expect Policy { cover_percent: 90 }.full_reserve(past) == 6
  expect Policy { cover_percent: 91 }.full_reserve(past) == 40
  expect Policy { cover_percent: 50 }.full_reserve(past) == 3
  expect Policy { cover_percent: 0 }.full_reserve(past) == 0
}

test "the full reserve is the least that covers enough days" (policy: Policy, past: PastCounts) {
  reserve = Int(policy.full_reserve(past))
  wanted = past.size * policy.cover_percent
  expect past.count(count => count <= reserve) * 100 >= wanted
  expect reserve == 0 or past.count(count => count < reserve) * 100 < wanted
}

test "the reserve is released in even shares, and a part of a place stays held" {
  policy = Policy { urgent_days: 4 }
  held = [9, 4, 3, 2, 1, 0].map(days_ahead => policy.places_to_hold(6, days_ahead))
  expect held == [6, 6, 5, 3, 2, 0]
}

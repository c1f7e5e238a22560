test "an order costs the needs that it meets too late" {
  lineup = Lineup(
    [false, false],
    [Need { user: 0, definer: 1, weight: 3 }, Need { user: 1, definer: 0, weight: 2 }],
  )
  expect lineup.cost([0, 1]) == 3 and lineup.cost([1, 0]) == 2
}

test "it matters which side of a pin a member is on" {
  lineup = Lineup(
    [false, true, false],
    [Need { user: 0, definer: 1, weight: 3 }, Need { user: 1, definer: 2, weight: 4 }],
  )
  expect lineup.cost([0, 1]) == 7 and lineup.cost([1, 0]) == 0
}

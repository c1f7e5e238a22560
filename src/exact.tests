import random
import ./lineup { Need }
import ./model

test "it finds the first of the cheapest orders" (seed: u64) {
  var rng = random.new(seed)
  (members, pins) = (rng.between(0, 6), rng.between(0, 3))
  lineup = model.random_lineup(edit rng, members, pins)
  orders = model.permutations(model.numbers_below(members)).sorted()
  expect best_order(lineup) == orders.min_by(order => lineup.cost(order))
}

test "the largest circle is broken at its weakest link" {
  needs = List.filled_by(16, user => Need {
    user,
    definer: (user + 1) % 16,
    weight: if user == 9 { 1 } else { 2 },
  })

  expect best_order(Lineup(List.filled(16, false), needs))
    == [9, 8, 7, 6, 5, 4, 3, 2, 1, 0, 15, 14, 13, 12, 11, 10]
}

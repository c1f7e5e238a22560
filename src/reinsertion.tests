import random
import ./model

test "it keeps every member, does no harm, and stops only when no move helps" (seed: u64) {
  var rng = random.new(seed)
  (members, pins) = (rng.between(0, 12), rng.between(0, 3))
  lineup = model.random_lineup(edit rng, members, pins)
  var start = model.numbers_below(members)
  rng.shuffle(edit start)

  order = improve(lineup, start)
  cost = lineup.cost(order)
  expect order.sorted() == model.numbers_below(members)
  expect cost < lineup.cost(start) or order == start
  for from in 0..members {
    for to in 0..members {
      var moved = copy order
      _ = moved.remove(from)
      moved.insert(to, order[from])
      expect lineup.cost(moved) >= cost
    }
  }
}

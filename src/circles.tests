import random
import ./lineup { Need }
import ./model

// Each trio is a circle whose weakest link weighs 1, and each needs the trio that's written next.
fn chained_trios(count: Size) -> List<Need> {
  var needs = List<Need>()
  for first in 0..3 * count by 3 {
    for at in 0..3 {
      needs.push(Need { user: first + at, definer: first + (at + 1) % 3, weight: at + 1 })
    }

    if first > 0 {
      needs.push(Need { user: first - 1, definer: first, weight: 1 })
    }
  }

  needs
}

test "a circular group comes after those that it needs" {
  expect circular_groups(Lineup(List.filled(7, false), chained_trios(2)))
    == [[3, 4, 5], [0, 1, 2], [6]]
}

test "many small circles are each broken at their weakest link" {
  lineup = Lineup(List.filled(90, false), chained_trios(30))
  expect lineup.cost(arrange(lineup, model.numbers_below(90))) == 30
}

test "a long circle is broken just once" {
  needs = List.filled_by(100, user => Need { user, definer: (user + 37) % 100, weight: 1 })
  lineup = Lineup(List.filled(100, false), needs)
  expect lineup.cost(arrange(lineup, model.numbers_below(100))) == 1
}

test "a pin at either end doesn't divide a lineup" {
  needs = chained_trios(1)
  expect not Lineup([true, false, false], needs).is_divided_by_pin()
  expect not Lineup([false, false, true], needs).is_divided_by_pin()
  expect Lineup([false, true, false], needs).is_divided_by_pin()
}

test "a definition moves to just before its first use, and the rest stay as written" {
  lineup = Lineup(List.filled(5, false), [Need { user: 1, definer: 3, weight: 1 }])
  expect arrange(lineup, [4, 3, 2, 1, 0]) == [0, 3, 1, 2, 4]
}

test "at any size, it's no worse than the old order or the written one" (seed: u64) {
  var rng = random.new(seed)
  (members, pins) = (each(8, 24), rng.between(0, 2))
  lineup = model.random_lineup(edit rng, members, pins)
  written = model.numbers_below(members)

  // A random order would be too easy to beat.
  var shuffled = copy written
  rng.shuffle(edit shuffled)
  old_order = reinsertion.improve(lineup, shuffled)
  old_places: List<Size> =
    written.map(member => old_order.find(member) else panic("a member was lost"))

  order = arrange(lineup, old_places)
  expect order.sorted() == written
  expect lineup.cost(order) <= lineup.cost(old_order)
  expect lineup.cost(order) < lineup.cost(written) or order == written
}

fn reaches(lineup: Lineup, from: Size, to: Size) -> Bool {
  var reached = Set.of([from])
  for _ in lineup.members {
    for member in reached.keys() {
      for need in lineup.members[member].needs { reached.add(need.other) }
    }
  }

  reached.has(to)
}

// The proofs would still hold if groups were merged, but fewer books would get their best order.
test "two members share a group only if each needs the other, perhaps indirectly" (seed: u64) {
  var rng = random.new(seed)
  needs = List.filled_by(30, _ => Need { user: rng.below(20), definer: rng.below(20), weight: 1 })
  lineup = Lineup(List.filled(20, false), needs)
  for group in circular_groups(lineup) {
    expect group == model.numbers_below(20).filter(member => {
      reaches(lineup, group[0], member) and reaches(lineup, member, group[0])
    })
  }
}

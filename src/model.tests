// Slow and obvious versions for the tests to compare with, and random rulebooks to try them on.
import random
import ./lineup { Lineup, Need }
import ./rulebook { Rulebook, Section }

pub fn permutations(items: [Size]) -> List<List<Size>> {
  if items.is_empty() { return [[]] }

  var all = List<List<Size>>()
  for shorter in permutations(items[1..]) {
    for at in 0..=shorter.size {
      var longer = copy shorter
      longer.insert(at, items[0])
      all.push(longer)
    }
  }

  all
}

pub fn numbers_below(size: Size) -> List<Size> { List.filled_by(size, number => number) }

// Builds every allowed order of the sections below `parent`, or of the whole book.
pub fn allowed_orders(book: Rulebook, parent: Size? = none) -> List<List<Size>> {
  written = numbers_below(book.size()).filter(section => book.sections[section].parent == parent)
  var all = List<List<Size>>()
  for children in permutations(written) {
    moves_pin = any at, child in written {
      book.sections[child].is_pinned and children[at] != child
    }

    if moves_pin { continue }

    var starts: List<List<Size>> = [[]]
    for child in children {
      insides = allowed_orders(book, child)
      starts = starts.flat_map(start => insides.map(inside => start + [child] + inside))
    }

    all.append(starts)
  }

  all
}

// Section n defines the term tn, and uses a few others. About one section in four is pinned.
pub fn random_book(edit rng: random.Rng, size: Size) -> Rulebook {
  max_depth = rng.between(0, 3)
  var sections = List<Section>(), open = List<Size>()
  for index in 0..size {
    open.truncate(rng.between(0, max_depth))
    var body = "**t{index}**"
    for _ in 0..rng.between(0, 6) { body.add(" t{rng.below(size)}") }
    is_pinned = rng.chance(0.25)
    sections.push(Section { title: "S{index}", parent: open.last(), is_pinned, body })
    open.push(index)
  }

  Rulebook { sections }
}

// Reads a random book in this order, and counts the terms that haven't been defined yet.
pub fn early_uses(book: Rulebook, order: [Size]) -> Int {
  var total = 0, known = Set<Text>()
  for section in order {
    for word in book.sections[section].body.words() {
      if word.starts_with("**") {
        known.add(word.replace("**", ""))
      } else if not known.has(word) {
        total += 1
      }
    }
  }

  total
}

// Returns the sections of a random book that may be read next, after those with a bit in `seen`.
fn allowed_next(book: Rulebook, children: Map<Size?, List<Size>>, seen: Int) -> List<Size> {
  // The reader has to finish the innermost section that has been begun.
  var unfinished: Size? = none
  for parent, sections in children {
    if parent is some(begun) and has_bit(seen, begun) and not sections.all(s => has_bit(seen, s)) {
      unfinished = begun
    }
  }

  siblings = children[unfinished]
  written_here = siblings[siblings.count(section => has_bit(seen, section))]
  if book.sections[written_here].is_pinned { return [written_here] }
  siblings.filter(section => not has_bit(seen, section) and not book.sections[section].is_pinned)
}

fn has_bit(bits: Int, at: Int) -> Bool { ((bits >> at) & 1) == 1 }

// The least `early_uses` of any allowed order. It follows them all from the first page, and keeps
// only the best of those that have read the same sections. It knows nothing of circles or lineups.
pub fn least_early_uses(book: Rulebook) -> Int {
  children = numbers_below(book.size()).group_by(section => book.sections[section].parent)
  used = book.sections.map(section => {
    section.body.words().filter_map(word => word.trim_prefix("t").to_int())
  })

  var totals = Map.of_pairs([(0, 0)])
  for _ in book.sections {
    var longer = Map<Int, Int>()
    for seen, total in totals {
      for section in allowed_next(book, children, seen) {
        now_seen = seen | (1 << section)
        new_total = total + used[section].count(term => not has_bit(now_seen, term))
        edit least = longer.get_or_insert(now_seen, new_total)
        least = min(least, new_total)
      }
    }

    totals = longer
  }

  totals.values()[0]
}

// A random book whose chapters use each other's terms so heavily that reinsertion often misses the
// best order. `movable` of them aren't pinned, and one has two subsections.
pub fn tangled_book(edit rng: random.Rng, movable: Size, pins: Size) -> Rulebook {
  var are_pinned = List.filled(movable, false) + List.filled(pins, true)
  rng.shuffle(edit are_pinned)

  divided = rng.below(are_pinned.size)
  var sections = List<Section>()
  for chapter, is_pinned in are_pinned {
    sections.push(Section { title: "S", is_pinned })
    if chapter == divided { sections.grow_by(2, Section { title: "S", parent: chapter }) }
  }

  size = sections.size
  for index, edit section in sections {
    section.body = "**t{index}**"
    for _ in 0..30 { section.body.add(" t{rng.below(size)}") }
  }

  Rulebook { sections }
}

pub fn random_lineup(edit rng: random.Rng, members: Size, pins: Size) -> Lineup {
  var is_pinned = List.filled(members, false) + List.filled(pins, true)
  rng.shuffle(edit is_pinned)

  density = rng.float()
  var needs = List<Need>()
  for user in 0..is_pinned.size {
    for definer in 0..is_pinned.size {
      if user != definer and rng.chance(density) {
        needs.push(Need { user, definer, weight: rng.between(1, 9) })
      }
    }
  }

  Lineup(is_pinned, needs)
}

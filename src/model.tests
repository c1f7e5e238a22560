// Slow and obvious versions for the tests to compare with, and random rulebooks to try them on.
import random
import ./lineup { Lineup, Need }
import ./rulebook { Rulebook, Section }

pub fn permutations(items: [Size]) -> List<List<Size>> {
  if items.is_empty() { return [[]] }

  var all = List<List<Size>>()
  for shorter in permutations(items[1..]) {
    for at in 0..=shorter.size {
      var longer = copy shorter
      longer.insert(at, items[0])
      all.push(longer)
    }
  }

  all
}

pub fn numbers_below(size: Size) -> List<Size> { List.filled_by(size, number => number) }

// Builds every allowed order of the sections below `parent`, or of the whole book.
pub fn allowed_orders(book: Rulebook, parent: Size? = none) -> List<List<Size>> {
  written = numbers_below(book.size()).filter(section => book.sections[section].parent == parent)
  var all = List<List<Size>>()
  for children in permutations(written) {
    moves_pin = any at, child in written {
      book.sections[child].is_pinned and children[at] != child
    }

    if moves_pin { continue }

    var starts: List<List<Size>> = [[]]
    for child in children {
      insides = allowed_orders(book, child)
      starts = starts.flat_map(start => insides.map(inside => start + [child] + inside))
    }

    all.append(starts)
  }

  all
}

// Section n defines the term tn, and uses a few others. About one section in four is pinned.
pub fn random_book(edit rng: random.Rng, size: Size) -> Rulebook {
  max_depth = rng.between(0, 3)
  var sections = List<Section>(), open = List<Size>()
  for index in 0..size {
    open.truncate(rng.between(0, max_depth))
    var body = "**t{index}**"
    for _ in 0..rng.between(0, 6) { body.add(" t{rng.below(size)}") }
    is_pinned = rng.chance(0.25)
    sections.push(Section { title: "S{index}", parent: open.last(), is_pinned, body })
    open.push(index)
  }

  Rulebook { sections }
}

// Reads a random book in this order, and counts the terms that haven't been defined yet.
pub fn early_uses(book: Rulebook, order: [Size]) -> Int {
  var total = 0, known = Set<Text>()
  for section in order {
    for word in book.sections[section].body.words() {
      if word.starts_with("**") {
        known.add(word.replace("**", ""))
      } else if not known.has(word) {
        total += 1
      }
    }
  }

  total
}

pub fn random_lineup(edit rng: random.Rng, members: Size, pins: Size) -> Lineup {
  var is_pinned = List.filled(members, false) + List.filled(pins, true)
  rng.shuffle(edit is_pinned)

  density = rng.float()
  var needs = List<Need>()
  for user in 0..is_pinned.size {
    for definer in 0..is_pinned.size {
      if user != definer and rng.chance(density) {
        needs.push(Need { user, definer, weight: rng.between(1, 9) })
      }
    }
  }

  Lineup(is_pinned, needs)
}

// Lists that have each number below some size once.

pub spec fn is_ordering(items: [Int], size: Int) -> Bool {
  size >= 0 and is_permutation(items, range_list(0, size))
}

// Where an item is in a list. One that's missing comes after all the others.
pub spec fn position(items: [Int], item: Int) -> Int {
  opaque

  claim 0 <= result <= items.size
  claim result == items.size or items[result] == item
  claim every earlier in 0..result { items[earlier] != item }

  items.find(item) else items.size
}

pub proof fn ordering_has_each_once(items: [Int], size: Int) {
  require is_ordering(items, size)
  claim items.size == size
  claim every at, item in items { 0 <= item < size and position(items, item) == at }
  claim every item in 0..size { position(items, item) < size }
}

pub proof fn distinct_items_are_an_ordering(items: [Int], size: Int) {
  require items.size == size, items.all_distinct(item => item)
  require every item in items { 0 <= item < size }
  claim is_ordering(items, size)

  pigeonhole_in_range(items, item => item, 0, size)
  prove every item in 0..size { items.count_of(item) == range_list(0, size).count_of(item) } by {
    prove range_list(0, size)[item] == item
  }
}

pub proof fn counted_once_is_an_ordering(items: [Size], size: Size) {
  require every item: Size {
    items.count_of(item) == if item < size { 1 } else { 0 }
  }

  claim is_ordering(items, size)

  prove every item: Size {
    range_list(0, size).count_of(item) == if item < size { 1 } else { 0 }
  } by {
    prove item >= size or range_list(0, size)[item] == item
    distinct_items_count_once(range_list(0, size), item)
  }
}

proof fn distinct_items_count_once(items: [Int], item: Int) {
  require items.all_distinct(each => each)
  claim items.count_of(item) == if items.has(item) { 1 } else { 0 }
}

// Some of the numbers below `size`, none of them twice.
pub spec fn is_selection(items: [Int], size: Int) -> Bool {
  items.all_distinct(item => item) and every item in items { 0 <= item < size }
}

// Whether `order` lists the indexes of `keys`, from the least key to the greatest, with no ties.
pub spec fn is_ranked_by(order: [Int], keys: [Int]) -> Bool {
  is_ordering(order, keys.size) and every a in 0..keys.size {
    every b in 0..keys.size {
      (position(order, a) < position(order, b)) == (keys[a] < keys[b])
    }
  }
}

pub fn rank_by(keys: [Size]) -> List<Size> {
  claim is_ordering(result, keys.size)
  claim if keys.all_distinct(key => key) { is_ranked_by(result, keys) }
  claim every other: List<Size> {
    if is_ranked_by(other, keys) { other == result }
  }

  indexes: List<Size> = List.filled_by(keys.size, index => index)
  prove indexes == range_list(0, keys.size)
  order = indexes.sorted_by(index => keys[index])
  proof ordering_has_each_once(order, keys.size)
  prove every other: List<Size> {
    if is_ranked_by(other, keys) { other == order }
  } by {
    ordering_has_each_once(other, keys.size)
  }

  order
}

// As `rank_by`, for a proof's own keys.
pub spec fn ranking(keys: [Int]) -> [Int] {
  opaque

  require every key in keys { 0 <= key <= Int.max_value() }
  claim if keys.all_distinct(key => key) { is_ranked_by(result, keys) }

  order = range_list(0, keys.size).sorted_by(index => keys.get(index) else 0)
  proof ordering_has_each_once(order, keys.size)
  order
}

// Whether `inner` puts the places in `group` in the order that `outer` has their members.
pub spec fn agree(inner: [Int], group: [Int], outer: [Int]) -> Bool {
  opaque

  is_ordering(inner, group.size) and every a in 0..group.size {
    every b in 0..group.size {
      (position(inner, a) < position(inner, b))
        == (position(outer, group[a]) < position(outer, group[b]))
    }
  }
}

pub proof fn renumbering(inner: [Int], group: [Int], found: [Int], size: Int) {
  require is_ordering(inner, group.size), is_selection(group, size)
  require found.size == inner.size, every at, number in inner { group.get(number) == found[at] }
  claim is_permutation(found, group) and agree(inner, group, found)

  prove found == inner.map(number => group.get(number) else 0)
  prove group == range_list(0, group.size).map(number => group.get(number) else 0)
}

// The order that `outer` gives to the places in `group`.
pub spec fn restricted(outer: [Size], group: [Size], size: Size) -> [Size] {
  opaque

  require is_ordering(outer, size), is_selection(group, size)
  claim agree(result, group, outer) and is_ordering(result, group.size)

  proof ordering_has_each_once(outer, size)
  proof pigeonhole_in_range(group, member => member, 0, size)

  inner = ranking(group.map(member => position(outer, member)))
  proof ordering_has_each_once(inner, group.size)
  inner
}

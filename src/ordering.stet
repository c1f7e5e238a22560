// Lists that have each number below some size once. Only claims and proofs use this.

pub spec fn is_ordering(items: [Int], size: Int) -> Bool {
  size >= 0 and is_permutation(items, range_list(0, size))
}

// Where an item is in a list. One that's missing comes after all the others.
pub spec fn position(items: [Int], item: Int) -> Int {
  opaque

  claim 0 <= result <= items.size
  claim result == items.size or items[result] == item
  claim every earlier in 0..result { items[earlier] != item }

  items.find(item) else items.size
}

pub proof fn ordering_has_each_once(items: [Int], size: Int) {
  require is_ordering(items, size)
  claim items.size == size
  claim every at, item in items { 0 <= item < size and position(items, item) == at }
  claim every item in 0..size { position(items, item) < size }

  permutation_size(items, range_list(0, size))
  permutation_has_same_items(items, range_list(0, size))
  permutation_distinct(items, range_list(0, size), item => item)
  prove every item in 0..size { items.has(item) } by { prove range_list(0, size)[item] == item }
}

pub proof fn distinct_items_are_an_ordering(items: [Int], size: Int) {
  require items.size == size, items.all_distinct(item => item)
  require every item in items { 0 <= item < size }
  claim is_ordering(items, size)

  pigeonhole_in_range(items, item => item, 0, size)
  prove every item in 0..size { items.count_of(item) == range_list(0, size).count_of(item) } by {
    prove range_list(0, size)[item] == item
    distinct_items_count_once(items, item)
    distinct_items_count_once(range_list(0, size), item)
  }
}

pub proof fn distinct_items_count_once(items: [Int], item: Int) {
  require items.all_distinct(each => each)
  claim items.count_of(item) == if items.has(item) { 1 } else { 0 }
}

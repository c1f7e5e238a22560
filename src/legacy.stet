// The authors' old Python module, legacy/rulebook_order.py. legacy.py answers the port.
import glue

pub type Count = Int where it >= 1

// One section's uses of a term that another section defines.
pub data Use { section: Size, term: Text, defined_in: Size, count: Count }

pub data Definition { term: Text, section: Size }

// Bold text whose term an earlier section defines. Each of its marks is known by how many asterisks
// come before it in its section's text.
pub data Repeat { section: Size, defined_in: Size, opener: Size, closer: Size }

pub port Legacy {
  // Takes each section's text.
  count_uses(texts: [Text]) readonly -> List<Use> fails glue.LibraryError

  // Returns every term, whether or not it's used, in the order that they're defined.
  list_definitions(texts: [Text]) readonly -> List<Definition> fails glue.LibraryError

  find_repeats(texts: [Text]) readonly -> List<Repeat> fails glue.LibraryError

  // Returns the sections in reading order, with the most cited first within each chapter.
  order_by_citations(parents: [Size?], pinned: [Bool], uses: [Use]) readonly -> List<Size>
    fails glue.LibraryError
}

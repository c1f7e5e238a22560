// A rulebook's sections. Everywhere else, a section is known by its index in this list.

pub data Section {
  // This is as it was written, or none for the text before the first heading.
  title: Text?,
  // The title as a reader sees it, if it has links, images or anchors.
  shown_title: Text? = none,
  // This is none for a chapter.
  parent: Size? = none,
  is_pinned: Bool = false,
  // The text up to the next section, so without the subsections. It has no anchors or addresses.
  body: Text = "",
}

// The sections are in the order that they were written.
pub data Rulebook { sections: List<Section> }
  where every index, section in sections {
    if section.parent is some(parent) { parent < index }
  }

pub fn Rulebook.size(self) -> Size { @sections.size }

pub fn Rulebook.written_order(self) -> List<Size> {
  claim result == range_list(0, @size())

  List.filled_by(@size(), section => section)
}

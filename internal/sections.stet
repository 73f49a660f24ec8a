// The table that says which category each part of the array belongs to.

// Section s holds `categories[s]`, and runs from `bounds[s]` up to `bounds[s + 1]`.
pub data Sections<C: Key + Ordered + Copy + Owned> {
  categories: List<C> = [],
  bounds: List<Size> = [0],
}

pub fn Sections.count(self) -> Size { @categories.size }

// The number of the category's section, or the number that it would get if it has none.
pub fn Sections.rank(self, category: read C) -> Size {
  @categories.partition_point(other => other < category)
}

pub fn Sections.holds(self, section: Size, category: read C) -> Bool {
  section < @categories.size and @categories[section] == category
}

// The number of the section that an index of the array is in.
pub fn Sections.containing(self, index: Size) -> Size {
  @bounds.partition_point(bound => bound <= index) - 1
}

// Returns the number of the category's section, after adding an empty one if it had none.
pub fn Sections.open(edit self, category: read C) -> Size {
  section = @rank(category)
  if not @holds(section, category) {
    @categories.insert(section, category)
    @bounds.insert(section, @bounds[section])
  }

  section
}

pub fn Sections.close_if_empty(edit self, section: Size) {
  if @bounds[section] == @bounds[section + 1] {
    _ = @categories.remove(section)
    _ = @bounds.remove(section)
  }
}

// The table that says which category each part of the array belongs to.

// Section s holds `categories[s]`, and runs from `bounds[s]` up to `bounds[s + 1]`.
pub data Sections<C: Key + Ordered + Copy + Owned> {
  categories: List<C> = [],
  bounds: List<Size> = [0],
}

pub fn Sections.count(self) -> Size { @categories.size }

// The number of the category's section, or the number that it would get if it has none.
pub fn Sections.rank(self, category: read C) -> Size {
  proved require @is_ordered()
  claim result <= @categories.size
  claim every section, other in @categories { (section < result) == (other < category) }

  @categories.partition_point(other => other < category)
}

pub fn Sections.holds(self, section: Size, category: read C) -> Bool {
  section < @categories.size and @categories[section] == category
}

// The number of the section that an index of the array is in.
pub fn Sections.containing(self, index: Size) -> Size {
  proved require @is_ordered() and index < @end()
  claim @spans(result, index) and @category_at(index) == @categories[result]

  @bounds.partition_point(bound => bound <= index) - 1
}

// Returns the number of the category's section, after adding an empty one if it had none.
pub fn Sections.open(edit self, category: read C) -> Size {
  proved require @is_ordered()
  claim @is_ordered() and @holds(result, category) and @agrees_with(old self)
  claim if (old self).holds(result, category) {
    identical(self, old self)
  } else {
    @adds_empty(old self, result)
  }

  section = @rank(category)
  if not @holds(section, category) {
    @categories.insert(section, category)
    @bounds.insert(section, @bounds[section])
  }

  section
}

pub fn Sections.close_if_empty(edit self, section: Size) {
  proved require @is_ordered() and section < @categories.size
  claim @is_ordered() and @agrees_with(old self)
  claim if (old self).is_empty(section) {
    (old self).adds_empty(self, section)
  } else {
    identical(self, old self)
  }

  if @bounds[section] == @bounds[section + 1] {
    _ = @categories.remove(section)
    _ = @bounds.remove(section)
  }
}

// The claims above are written in terms of these definitions.

pub spec fn Sections.is_ordered(self) -> Bool {
  @bounds.size == @categories.size + 1
    and @bounds[0] == 0
    and (every b in 0..@bounds.size {
      every a in 0..b { @bounds[a] <= @bounds[b] }
    })
    and every b in 0..@categories.size {
      every a in 0..b { @categories[a] < @categories[b] }
    }
}

pub spec fn Sections.end(self) -> Int { @bounds[@categories.size] }

pub spec fn Sections.is_empty(self, section: Int) -> Bool {
  @bounds[section] == @bounds[section + 1]
}

pub spec fn Sections.spans(self, section: Int, index: Int) -> Bool {
  0 <= section < @categories.size and @bounds[section] <= index < @bounds[section + 1]
}

// The category of the section that spans an index, if any does.
pub spec fn Sections.category_at(self, index: Int) -> C? {
  opaque

  claim if @is_ordered() {
    every section, category in @categories {
      if @spans(section, index) { result == category }
    }
  }

  claim if @is_ordered() and not 0 <= index < @end() { result is none }

  @categories.get(@section_at(index))
}

pub spec fn Sections.section_at(self, index: Int) -> Int {
  opaque

  claim if @is_ordered() {
    if 0 <= index < @end() { @spans(result, index) } else { result == -1 }
  }

  (@bounds.find_where(bound => bound > index) else 0) - 1
}

pub spec fn Sections.agrees_with(self, other: Sections<C>) -> Bool {
  @end() == other.end()
    and every index in 0..@end() { @category_at(index) == other.category_at(index) }
}

// This table is `fewer` with one more section, which is empty and has the number `added`.
pub spec fn Sections.adds_empty(self, fewer: Sections<C>, added: Int) -> Bool {
  @categories.size == fewer.categories.size + 1
    and (every s, category in @categories {
      s == added or category == fewer.categories[if s < added { s } else { s - 1 }]
    })
    and (every s, category in fewer.categories {
      category == @categories[if s < added { s } else { s + 1 }]
    })
    and (every s, bound in @bounds {
      bound == fewer.bounds[if s <= added { s } else { s - 1 }]
    })
    and (every s, bound in fewer.bounds {
      bound == @bounds[if s < added { s } else { s + 1 }]
    })
}

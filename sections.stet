// The table that says which category each part of the array belongs to, and how far each bound has
// strayed since any round last ended.

import ./marks { Marks }

// Section s holds `categories[s]`, and runs from `bounds[s]` up to `bounds[s + 1]`. An index fits
// in a u32, as KeyedList explains.
internal data Sections<C: Key + Ordered + Copy + Owned> {
  categories: List<C> = [],
  bounds: List<u32> = [0],

  // A bound moves a step at a time, over an index that was just written to. So all from `lowest[s]`
  // up to `highest[s]`, which is bound s's sweep, are fresh, and needn't be marked one by one.
  lowest: List<u32> = [0],
  highest: List<u32> = [0],

  // Only the bounds with numbers in this range can have swept anything.
  swept_start: Size = 0,
  swept_end: Size = 0,
}

internal fn Sections.count(self) -> Size { @categories.size }

internal fn Sections.size_of(self, section: Size) -> Size {
  proved require @is_ordered() and section < @categories.size

  @bounds[section + 1] - @bounds[section]
}

// The number of the category's section, or the number that it would get if it has none.
internal fn Sections.rank(self, category: C) -> Size {
  proved require @is_ordered()
  claim result <= @categories.size
  claim every section, other in @categories { (section < result) == (other < category) }

  @categories.partition_point(other => other < category)
}

internal fn Sections.holds(self, section: Size, category: C) -> Bool {
  section < @categories.size and @categories[section] == category
}

// The number of the section that an index of the array is in.
internal fn Sections.containing(self, index: Size) -> Size {
  proved require @is_ordered() and index < @end()
  claim @spans(result, index) and @category_at(index) == @categories[result]

  @bounds.partition_point(bound => bound <= index) - 1
}

// Returns the number of the category's section, after adding an empty one if it had none.
internal fn Sections.open(edit self, category: C) -> Size {
  proved require @is_ordered() and @has_valid_sweeps()
  claim @has_valid_sweeps()
  claim @is_ordered() and @holds(result, category) and @agrees_with(old self)
  claim if (old self).holds(result, category) {
    identical(self, old self)
  } else {
    @adds_empty(old self, result)
  }

  claim every index: Size { @has_swept(index) == (old self).has_swept(index) }

  section = @rank(category)
  if not @holds(section, category) {
    @categories.insert(section, category)
    start = @bounds[section]
    @bounds.insert(section, start)
    @lowest.insert(section, start)
    @highest.insert(section, start)
    if section < @swept_end { @swept_end += 1 }
  }

  section
}

// Gives a section another category and returns true, if that keeps the table in order. Opening one
// section and closing another would do the same, but would shift the rest of the table twice.
internal fn Sections.relabel(edit self, section: Size, category: C) -> Bool {
  proved require @is_ordered() and section < @categories.size
  claim result == every s, other in old @categories {
    s == section or if s < section { other < category } else { category < other }
  }

  claim @is_ordered() and if result { @holds(section, category) } else { identical(self, old self) }

  if section > 0 and category <= @categories[section - 1] { return false }
  if section + 1 < @categories.size and @categories[section + 1] <= category { return false }
  @categories[section] = category
  true
}

internal fn Sections.close_if_empty(edit self, section: Size, edit fresh: Marks) {
  proved require @is_ordered() and @has_valid_sweeps() and section < @categories.size
  claim @has_valid_sweeps()
  claim @is_ordered() and @agrees_with(old self)
  claim if (old self).is_empty(section) {
    (old self).adds_empty(self, section)
  } else {
    identical(self, old self)
  }

  claim @keeps_fresh(fresh, old self, old fresh)

  if @bounds[section] == @bounds[section + 1] {
    _ = @categories.remove(section)
    _ = @bounds.remove(section)
    fresh.add_range(@lowest.remove(section), @highest.remove(section))
    if section < @swept_start { @swept_start -= 1 }
    if section < @swept_end { @swept_end -= 1 }
  }
}

// Moves the bounds numbered from `first` to `last` one index up, and adds that to their sweeps.
internal fn Sections.raise(edit self, first: Size, last: Size) {
  proved require @has_valid_sweeps() and first <= last < @bounds.size
  proved require every number in first..last + 1 { @bounds[number] < u32.max_value() }
  claim @has_valid_sweeps() and @bounds.size == old @bounds.size
  claim every number, bound in @bounds {
    bound == (old @bounds)[number] + Int(first <= number <= last)
  }

  claim every index: Size {
    @has_swept(index)
      == ((old self).has_swept(index)
        or any number in first..last + 1 { index == (old @bounds)[number] })
  }

  raise_all(edit @bounds[first..=last], edit @highest[first..=last])
  @note_sweeps(first, last)
}

internal fn Sections.lower(edit self, first: Size, last: Size) {
  proved require @has_valid_sweeps() and first <= last < @bounds.size
  proved require every number in first..last + 1 { @bounds[number] > 0 }
  claim @has_valid_sweeps() and @bounds.size == old @bounds.size
  claim every number, bound in @bounds {
    bound == (old @bounds)[number] - Int(first <= number <= last)
  }

  claim every index: Size {
    @has_swept(index)
      == ((old self).has_swept(index)
        or any number in first..last + 1 { index == (old @bounds)[number] - 1 })
  }

  lower_all(edit @bounds[first..=last], edit @lowest[first..=last])
  @note_sweeps(first, last)
}

fn Sections.note_sweeps(edit self, first: Size, last: Size) {
  proved require last < @bounds.size

  if @swept_start == @swept_end { (@swept_start, @swept_end) = (first, first) }
  @swept_start = min(@swept_start, first)
  @swept_end = max(@swept_end, last + 1)
}

simd fn raise_all(edit bounds: [u32], edit highest: [u32]) {
  require highest.size == bounds.size
  proved require every bound in bounds { bound < u32.max_value() }
  claim every i, bound in bounds {
    bound == (old bounds)[i] + 1 and highest[i] == max((old highest)[i], bound)
  }

  for i, edit bound in bounds {
    bound += 1
    highest[i] = max(highest[i], bound)
  }
}

simd fn lower_all(edit bounds: [u32], edit lowest: [u32]) {
  require lowest.size == bounds.size
  proved require every bound in bounds { bound > 0 }
  claim every i, bound in bounds {
    bound == (old bounds)[i] - 1 and lowest[i] == min((old lowest)[i], bound)
  }

  for i, edit bound in bounds {
    bound -= 1
    lowest[i] = min(lowest[i], bound)
  }
}

// Moves a bound over an index that wasn't written to. A sweep can't skip one, so the bound's sweep
// so far goes into `fresh`, and it starts another.
internal fn Sections.step(edit self, number: Size, to: Size, edit fresh: Marks) {
  proved require @has_valid_sweeps() and number < @bounds.size and to <= u32.max_value()
  claim @has_valid_sweeps() and @bounds == (old @bounds).with_item_at(number, u32(to))
  claim @keeps_fresh(fresh, old self, old fresh)

  fresh.add_range(@lowest[number], @highest[number])
  @bounds[number] = u32(to)
  @lowest[number] = u32(to)
  @highest[number] = u32(to)
}

// Moves the bounds numbered from `first` to `last` by `distance`, which makes no index fresh.
internal fn Sections.shift(edit self, first: Size, last: Size, distance: Int, edit fresh: Marks) {
  proved require @has_valid_sweeps() and first <= last < @bounds.size
  proved require every number in first..last + 1 {
    0 <= @bounds[number] + distance <= u32.max_value()
  }

  claim @has_valid_sweeps() and @bounds.size == old @bounds.size
  claim every number, bound in @bounds {
    bound == (old @bounds)[number] + if first <= number <= last { distance } else { 0 }
  }

  claim @keeps_fresh(fresh, old self, old fresh)

  for number in first..last + 1 {
    invariant @has_valid_sweeps() and @bounds.size == old @bounds.size
    invariant every other, bound in @bounds {
      bound == (old @bounds)[other] + if first <= other < number { distance } else { 0 }
    }

    invariant @keeps_fresh(fresh, old self, old fresh)

    @step(number, @bounds[number] + distance, edit fresh)
  }
}

internal fn Sections.mark_sweeps(self, edit marks: Marks) {
  proved require @has_valid_sweeps()
  claim every index: Size {
    marks.has(index) == (@has_swept(index) or (old marks).has(index))
  }

  for number in @swept_start..@swept_end { marks.add_range(@lowest[number], @highest[number]) }
}

internal fn Sections.clear_sweeps(edit self) {
  proved require @has_valid_sweeps()
  claim identical(@categories, old @categories) and @bounds == old @bounds
  claim @lowest == @bounds and @highest == @bounds and @has_valid_sweeps()

  for number in @swept_start..@swept_end {
    @lowest[number] = @bounds[number]
    @highest[number] = @bounds[number]
  }

  (@swept_start, @swept_end) = (0, 0)
}

// The claims above are written in terms of these definitions.

internal spec fn Sections.is_ordered(self) -> Bool {
  @bounds.size == @categories.size + 1
    and @bounds[0] == 0
    and (every b in 0..@bounds.size {
      every a in 0..b { @bounds[a] <= @bounds[b] }
    })
    and every b in 0..@categories.size {
      every a in 0..b { @categories[a] < @categories[b] }
    }
}

internal spec fn Sections.has_valid_sweeps(self) -> Bool {
  @lowest.size == @bounds.size
    and @highest.size == @bounds.size
    and @swept_start <= @swept_end <= @bounds.size
    and every number, bound in @bounds {
      @lowest[number] <= bound <= @highest[number]
        and (@swept_start <= number < @swept_end or @lowest[number] == @highest[number])
    }
}

internal spec fn Sections.has_swept(self, index: Int) -> Bool {
  any number in 0..min(@lowest.size, @highest.size) { @lowest[number] <= index < @highest[number] }
}

// The index has changed since any round last ended.
internal spec fn Sections.is_fresh(self, fresh: Marks, index: Int) -> Bool {
  fresh.has(index) or @has_swept(index)
}

// The same indexes are fresh, though some may have gone from a sweep to the set.
internal spec fn Sections.keeps_fresh(
  self,
  fresh: Marks,
  before: Sections<C>,
  old_fresh: Marks,
) -> Bool {
  every index: Size { @is_fresh(fresh, index) == before.is_fresh(old_fresh, index) }
}

internal spec fn Sections.end(self) -> Int { @bounds[@categories.size] }

internal spec fn Sections.is_empty(self, section: Int) -> Bool {
  @bounds[section] == @bounds[section + 1]
}

internal spec fn Sections.spans(self, section: Int, index: Int) -> Bool {
  0 <= section < @categories.size and @bounds[section] <= index < @bounds[section + 1]
}

// The category of the section that spans an index, if any does.
internal spec fn Sections.category_at(self, index: Int) -> C? {
  opaque

  claim if @is_ordered() {
    every section, category in @categories {
      if @spans(section, index) { result == category }
    }
  }

  claim if @is_ordered() and not 0 <= index < @end() { result is none }

  @categories.get(@section_at(index))
}

internal spec fn Sections.section_at(self, index: Int) -> Int {
  opaque

  claim if @is_ordered() {
    if 0 <= index < @end() { @spans(result, index) } else { result == -1 }
  }

  (@bounds.find_where(bound => bound > index) else 0) - 1
}

internal spec fn Sections.agrees_with(self, other: Sections<C>) -> Bool {
  @end() == other.end()
    and every index in 0..@end() { @category_at(index) == other.category_at(index) }
}

// This table is `fewer` with one more section, which is empty and has the number `added`.
internal spec fn Sections.adds_empty(self, fewer: Sections<C>, added: Int) -> Bool {
  @categories.size == fewer.categories.size + 1
    and (every s, category in @categories {
      s == added or category == fewer.categories[if s < added { s } else { s - 1 }]
    })
    and (every s, category in fewer.categories {
      category == @categories[if s < added { s } else { s + 1 }]
    })
    and (every s, bound in @bounds {
      bound == fewer.bounds[if s <= added { s } else { s - 1 }]
    })
    and (every s, bound in fewer.bounds {
      bound == @bounds[if s < added { s } else { s + 1 }]
    })
}

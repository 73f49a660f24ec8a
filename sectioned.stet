// A keyed container that keeps each category's values in one unbroken slice of a single array.

pub module

part reports, mirrors, followers, rules

import ./carry
import ./copies
import ./keyed_list { KeyedList }
import ./marks { Marks }
import ./merge
import ./rounds { Rounds, Version, last_version }
import ./sections { Sections }

// The indexes from `start` up to `end`, which is left out.
pub type Range = copies.Range

pub type KeyError = duplicate | missing

KeyError is Shown {
  fn text(self) -> Text {
    match self {
      :duplicate => "the key is already in the array"
      :missing => "the key isn't in the array"
    }
  }
}

// Holds values of type V under keys of type K, sorted into sections by categories of type C. The
// values inside a section are in no particular order, except just after `sort_section`.
pub type SectionedArray<K: Key + Owned, C: Key + Ordered + Copy + Owned, V: Owned> {
  entries: KeyedList<K, V>,
  sections: Sections<C>,

  // A change is fresh if its index is here or in the sweep of a section's bound. An index counts as
  // changed in a round if it's fresh or in that round's marks. A removal may leave any of those
  // past the end, where it means nothing.
  marks: Marks,
  rounds: Rounds,
}
  // The sections are in order and fill the array, and none is empty.
  claim @sections.is_ordered() and @sections.end() == @entries.values.size
  claim every section in 0..@sections.categories.size { not @sections.is_empty(section) }
  claim @sections.has_valid_sweeps()
  // No change is forgotten, except by a call that returns it in a report. What's written through a
  // lent value comes after the call, so proved.stet covers the two calls that lend.
  claim every pub method except [
    take_changes,
    take_changes_for,
    sync,
    sync_for,
    edit_value,
    edit_section,
  ] {
    @records_changes(old self) and every round: Follower? {
      if @rounds.has(round) and (old @rounds).has(round) {
        @rounds.version_of(round) == (old @rounds).version_of(round)
      }
    }
  }

pub fn SectionedArray.new() -> SectionedArray<K, C, V> {
  claim result.size() == 0 and every key: K { not result.has(key) }

  SectionedArray {
    entries: KeyedList.new(),
    sections: Sections {},
    marks: Marks.new(),
    rounds: Rounds.new(),
  }
}

pub fn SectionedArray.size(self) -> Size { @entries.values.size }

// The whole array: every section, one after another, in the order of their categories.
pub fn SectionedArray.values(self) -> [V] { @entries.values }

// The categories that have any values, in ascending order.
pub fn SectionedArray.categories(self) -> [C] {
  claim every i in 1..result.size { result[i - 1] < result[i] }
  claim every category: C { result.has(category) == (@range_of(category).size() > 0) }

  @sections.categories
}

// Where a category's values are. If it has none, the range is empty and is where they would go.
pub fn SectionedArray.range_of(self, category: C) -> Range {
  // The range has this category's entries, with the lesser categories before it and the rest after.
  claim result.end <= @size()
  claim every key: K {
    if @index_of(key) is some(index) and @category_of(key) is some(other) {
      (index < result.start) == (other < category) and (index < result.end) == (other <= category)
    }
  }

  section = @sections.rank(category)
  start = @sections.bounds[section]
  end = if @sections.holds(section, category) { @sections.bounds[section + 1] } else { start }

  // With the test here, `edit_section` leaves no guard in its caller's program.
  if end > @size() { never }
  Range { start, end }
}

// A category's values, as one slice of the array.
pub fn SectionedArray.section(self, category: C) -> [V] {
  from self
  claim identical(result, @values()[@range_of(category).start..@range_of(category).end])
  claim never panics

  range = @range_of(category)
  @entries.values[range.start..range.end]
}

pub fn SectionedArray.has(self, key: K) -> Bool { @index_of(key) is not none }

pub fn SectionedArray.get(self, key: K) -> read V? {
  from self
  claim identical(result, @entries.value(key))
  claim if @index_of(key) is some(index) { identical(result, some(@values()[index])) }
  claim (result is not none) == @has(key)
  claim never panics

  @entries.values[try @index_of(key)]
}

pub fn SectionedArray.category_of(self, key: K) -> read C? {
  from self
  claim (result is not none) == @has(key)
  claim never panics
  claim result == @category(key)

  @sections.categories[@sections.containing(try @index_of(key))]
}

// Where a key's value is now. Adding, removing or recategorizing any entry may change that.
pub fn SectionedArray.index_of(self, key: K) -> Size? {
  claim if result is some(index) { index < @size() }
  claim (result else keyed_list.nowhere) == @entries.place(key)

  @entries.index_of(key)
}

// The key of the value at an index of the array.
pub fn SectionedArray.key_at(self, index: Int) -> read K {
  require 0 <= index < @size()
  claim @index_of(result) == index

  @entries.key_at(index)
}

// Adds an entry. If the key is already in use, it fails and changes nothing.
pub fn SectionedArray.insert(edit self, take key: K, category: C, take value: V) fails KeyError {
  claim if (old self).has(old key) {
    fails :duplicate
      and identical(@values(), (old self).values())
      and (every other: K { @entries.place(other) == (old @entries).place(other) })
      and identical(@sections, old @sections)
  } else {
    succeeds and identical(@get(old key), some(old value)) and @category_of(old key) == category
  }

  claim if fails { @is_same_as(old self) }
  claim @keeps_other_entries(old self, old key)
  claim @moves_only_edges(old self, old key)
  claim @records_changes(old self) by { @moves_are_the_changes(old self) }
  claim @records_just_moves(old self)
  claim never panics

  index = @size()
  if not @entries.push(key, value) { fail :duplicate }
  @marks.add(index)
  target = @sections.open(category)
  carry.down(edit @entries, edit @sections, edit @marks, index, @sections.count(), target)
}

// Removes an entry and returns its value, or returns none if the key isn't in use.
pub fn SectionedArray.remove(edit self, key: K) -> ignorable V? {
  claim (result is not none) == (old self).has(key) and not @has(key)
  claim if result is some(value) {
    identical(some(value), (old self).get(key))
  } else {
    identical(self, old self)
  }

  claim @keeps_other_entries(old self, key)
  claim @moves_only_edges(old self, key)
  claim @records_changes(old self) by { @moves_are_the_changes(old self) }
  claim @records_just_moves(old self)
  claim never panics

  index = try @index_of(key)
  source = @sections.containing(index)
  carry.up(edit @entries, edit @sections, edit @marks, index, source, @sections.count())
  @sections.close_if_empty(source, edit @marks)
  @entries.pop(key)
}

// Gives an entry another category. If the key isn't in use, it fails and changes nothing.
pub fn SectionedArray.recategorize(edit self, key: K, category: C) fails KeyError {
  claim if (old self).has(key) {
    succeeds and identical(@get(key), (old self).get(key)) and @category_of(key) == category
  } else {
    fails :missing and identical(self, old self)
  }

  claim @keeps_other_entries(old self, key)
  claim @moves_only_edges(old self, key)
  claim @records_changes(old self) by { @moves_are_the_changes(old self) }
  claim @records_just_moves(old self)
  claim never panics

  index = @index_of(key) else fail :missing

  // Opening a section renumbers those after it, so that comes first.
  target = @sections.open(category)
  source = @sections.containing(index)
  if source < target {
    carry.up(edit @entries, edit @sections, edit @marks, index, source, target)
  } else if target < source {
    carry.down(edit @entries, edit @sections, edit @marks, index, source, target)
  }

  @sections.close_if_empty(source, edit @marks)
}

// Gives every entry of one category another, which may already have some. The renamed entries keep
// their order. Nothing moves unless they have to pass other sections, which may lose their order.
pub fn SectionedArray.rename_category(edit self, old_category: C, new_category: C) {
  claim if old_category == new_category or (old self).range_of(old_category).size() == 0 {
    identical(self, old self)
  }

  claim @renames(old self, old_category, new_category)
  claim @keeps_order_of(old self, old_category)
  claim @moves_only_what_it_must(old self, old_category, new_category)
  claim @records_changes(old self) by { @moves_are_the_changes(old self) }
  claim @records_just_moves(old self)
  claim never panics

  if old_category == new_category or @range_of(old_category).size() == 0 { return }
  if @sections.relabel(@sections.rank(old_category), new_category) { return }

  // Opening a section renumbers those after it, so that comes first.
  target = @sections.open(new_category)
  source = @sections.rank(old_category)

  // The source has just the keys to rename. This step and the next make the proof much quicker.
  prove every key: K {
    @category(key) == (old self).category(key)
      and @sections.spans(source, @entries.place(key)) == (@category(key) == old_category)
  }

  // If the two sections aren't neighbors, the source's neighbor on that side is to be passed.
  prove if source + 1 < target or target + 1 < source {
    was = (old @sections).rank(old_category)
    passed = (old @sections).categories[if source < target { was + 1 } else { was - 1 }]
    old_category < passed < new_category or new_category < passed < old_category
  }

  merge.into(edit @entries, edit @sections, edit @marks, source, target)
  @sections.close_if_empty(source, edit @marks)
}

// Lends a key's value to be changed in place, as in `if edit array.edit_value(key) is some(value)`.
// The value counts as changed, whether or not it's written to.
pub fn SectionedArray.edit_value(edit self, key: K) -> edit V? {
  index = try @index_of(key)
  @marks.add(index)
  @entries.edit_at(index)
}

// Lends a category's values to be changed in place, and counts them all as changed. Each key stays
// with its index, so sorting the slice would give the keys one another's values. Use
// `sort_section`.
pub fn SectionedArray.edit_section(edit self, category: C) -> edit [V] {
  range = @range_of(category)
  @marks.add_range(range.start, range.end)
  @entries.edit_range(range.start, range.end)
}

// Sorts a category's entries by what `sort_key` gives for their values, least first, as in
// `array.sort_section(category, sprite => sprite.depth)`. Ties keep their order, and a NaN goes
// last. Only the indexes that now hold another entry count as changed.
pub fn SectionedArray.sort_section<K, C, V, O: Ordered>(
  edit self,
  category: C,
  sort_key: fn(V) -> O,
) {
  claim @only_reorders(old self, (old self).range_of(category))
  claim @records_changes(old self) by { @moves_are_the_changes(old self) }
  claim @records_just_moves(old self)

  range = @range_of(category)
  var sources = List.filled_by(range.size(), offset => u32(range.start + offset))
  sources.sort_by(source => sort_key(@entries.value_at(source)))
  @entries.rearrange(range.start, sources)
  for offset, source in sources {
    invariant every index: Size {
      @marks.has(index)
        == ((old @marks).has(index)
          or (range.start <= index < range.start + offset
            and sources[index - range.start] != index))
    }

    if source != range.start + offset { @marks.add(range.start + offset) }
  }
}

// Replaces the entries with a saved array's, as for an undo, and counts every index as changed in
// every round. Unlike an assignment, it keeps this array's followers and mirrors.
pub fn SectionedArray.restore(edit self, take saved: SectionedArray<K, C, V>) {
  claim identical(@entries, (old saved).entries) and identical(@sections, (old saved).sections)
  claim identical(@rounds, old @rounds)
  claim every round: Follower? { @is_all_changed_in(round) == @has_round(round) }
  claim never panics

  @entries = take saved.entries
  @sections = take saved.sections
  @marks.add_range(0, @size())
}

// A keyed container that keeps each category's values in one unbroken slice of a single array.
// This file has the container and its lookups, and its parts have the other calls.

pub module

part edits, reports, mirrors, followers
part rules/edits, rules/rounds, rules/mirrors, rules/lemmas

import ./carry
import ./copies
import ./keyed_list { KeyedList }
import ./marks { Marks }
import ./merge
import ./rounds { Rounds, Version, last_version }
import ./sections { Sections }

// The indexes from `start` up to `end`, which is left out.
pub type Range = copies.Range

// Holds values of type V under keys of type K, sorted into sections by categories of type C. The
// values inside a section are in no particular order, except just after `sort_section`.
pub type SectionedArray<K: Key + Owned, C: Key + Ordered + Copy + Owned, V: Owned> {
  entries: KeyedList<K, V>,
  sections: Sections<C>,

  // An index is fresh if it has changed since any round last ended. It's then in this set, or in
  // the sweep of a section's bound. When a round ends, the other rounds come to owe what was fresh.
  // So an index counts as changed in a round if it's fresh, or that round owes it. A removal may
  // leave either kind past the end, where it means nothing.
  fresh: Marks,
  internal readonly rounds: Rounds,
}
  // The sections are in order and fill the array, and none is empty.
  claim @sections.is_ordered() and @sections.end() == @entries.values.size
  claim every section in 0..@sections.categories.size { not @sections.is_empty(section) }
  claim @sections.has_valid_sweeps()
  // No change is forgotten, except by a call that returns it in a report. What's written through a
  // lent value comes after the call, so laws/edits.stet covers the two calls that lend.
  claim every pub method except [
    take_changes,
    take_changes_for,
    sync,
    sync_for,
    edit_value,
    edit_section,
  ] {
    @records_changes(old self) and every round: Follower? {
      if @rounds.has(round) and (old @rounds).has(round) {
        @rounds.version_of(round) == (old @rounds).version_of(round)
      }
    }
  }

pub fn SectionedArray.new() -> SectionedArray<K, C, V> {
  claim result.size() == 0 and every key: K { not result.has(key) }

  SectionedArray {
    entries: KeyedList.new(),
    sections: Sections {},
    fresh: Marks.new(),
    rounds: Rounds.new(),
  }
}

pub fn SectionedArray.size(self) -> Size { @entries.values.size }

// The whole array: every section, one after another, in the order of their categories.
pub fn SectionedArray.values(self) -> [V] { @entries.values }

// The categories that have any values, in ascending order.
pub fn SectionedArray.categories(self) -> [C] {
  claim every i in 1..result.size { result[i - 1] < result[i] }
  claim every category: C { result.has(category) == (@range_of(category).size() > 0) }

  @sections.categories
}

// Where a category's values are. If it has none, the range is empty and is where they would go.
pub fn SectionedArray.range_of(self, category: C) -> Range {
  // The range has this category's entries, with the lesser categories before it and the rest after.
  claim result.end <= @size()
  claim every key: K {
    if @index_of(key) is some(index) and @category_of(key) is some(other) {
      (index < result.start) == (other < category) and (index < result.end) == (other <= category)
    }
  }

  section = @sections.rank(category)
  start = @sections.bounds[section]
  end = if @sections.holds(section, category) { @sections.bounds[section + 1] } else { start }

  // With the test here, `edit_section` leaves no guard in its caller's program.
  if end > @size() { never }
  Range { start, end }
}

// A category's values, as one slice of the array.
pub fn SectionedArray.section(self, category: C) -> [V] {
  from self
  claim identical(result, @values()[@range_of(category).start..@range_of(category).end])
  claim never panics

  range = @range_of(category)
  @entries.values[range.start..range.end]
}

pub fn SectionedArray.has(self, key: K) -> Bool { @index_of(key) is not none }

pub fn SectionedArray.get(self, key: K) -> read V? {
  from self
  claim identical(result, @entries.value(key))
  claim if @index_of(key) is some(index) { identical(result, some(@values()[index])) }
  claim (result is not none) == @has(key)
  claim never panics

  @entries.values[try @index_of(key)]
}

pub fn SectionedArray.category_of(self, key: K) -> read C? {
  from self
  claim (result is not none) == @has(key)
  claim never panics
  claim result == @category(key)

  @sections.categories[@sections.containing(try @index_of(key))]
}

// Where a key's value is now. Any insert, removal, recategorize, rename, sort or restore may change
// that.
pub fn SectionedArray.index_of(self, key: K) -> Size? {
  claim if result is some(index) { index < @size() }
  claim (result else keyed_list.nowhere) == @entries.place(key)

  @entries.index_of(key)
}

// The key of the value at an index of the array.
pub fn SectionedArray.key_at(self, index: Int) -> read K {
  require 0 <= index < @size()
  claim @index_of(result) == index

  @entries.key_at(index)
}

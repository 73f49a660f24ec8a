// The terms in which claims say what an edit does to the entries, as relations between the array
// before it and after it.

part of sectioned

// Every key but the edited one has the value and the category that it had, or is still absent.
pub spec fn SectionedArray.keeps_other_entries(
  self,
  before: SectionedArray<K, C, V>,
  edited: K,
) -> Bool {
  every key: K {
    if key != edited {
      identical(@entries.value(key), before.entries.value(key))
        and @category(key) == before.category(key)
    }
  }
}

// Apart from the edited entry, at most one entry of each section has a new index, and it was that
// section's first or last.
pub spec fn SectionedArray.moves_only_edges(
  self,
  before: SectionedArray<K, C, V>,
  edited: K,
) -> Bool {
  every section in 0..before.sections.categories.size {
    start = Int(before.sections.bounds[section])
    end = Int(before.sections.bounds[section + 1])
    @leaves_in_place(before, edited, start + 1, end)
      or @leaves_in_place(before, edited, start, end - 1)
  }
}

spec fn SectionedArray.leaves_in_place(
  self,
  before: SectionedArray<K, C, V>,
  edited: K,
  start: Int,
  end: Int,
) -> Bool {
  every key: K {
    was = before.entries.place(key)
    if key != edited and start <= was < end { @entries.place(key) == was }
  }
}

// Every key has the value and the category that it had, and only those in the range have moved.
pub spec fn SectionedArray.only_reorders(
  self,
  before: SectionedArray<K, C, V>,
  range: Range,
) -> Bool {
  identical(@sections, before.sections) and every key: K {
    was = before.entries.place(key)
    identical(@entries.value(key), before.entries.value(key))
      and @category(key) == before.category(key)
      and (range.start <= was < range.end or @entries.place(key) == was)
  }
}

// Every key has the value that it had. Those of the old category have the new one, and the rest
// have the one that they had.
pub spec fn SectionedArray.renames(
  self,
  before: SectionedArray<K, C, V>,
  old_category: C,
  new_category: C,
) -> Bool {
  @size() == before.size() and every key: K {
    identical(@entries.value(key), before.entries.value(key))
      and if before.category(key) == old_category {
        @category(key) == new_category
      } else {
        @category(key) == before.category(key)
      }
  }
}

// The entries that had this category are in the same order among themselves as they were.
pub spec fn SectionedArray.keeps_order_of(
  self,
  before: SectionedArray<K, C, V>,
  category: C,
) -> Bool {
  every a: K, b: K {
    if before.category(a) == category and before.category(b) == category {
      (@entries.place(a) < @entries.place(b)) == (before.entries.place(a) < before.entries.place(b))
    }
  }
}

// The renamed entries move only if they have a section to pass. Any other entry moves only if its
// index now belongs to another category.
pub spec fn SectionedArray.moves_only_what_it_must(
  self,
  before: SectionedArray<K, C, V>,
  old_category: C,
  new_category: C,
) -> Bool {
  every key: K {
    was = before.entries.place(key)
    @entries.place(key) == was
      or if before.category(key) == old_category {
        any other in before.sections.categories {
          old_category < other < new_category or new_category < other < old_category
        }
      } else {
        @sections.category_at(was) != before.category(key)
      }
  }
}

// Nothing differs, except perhaps for the layout of a hash table.
pub spec fn SectionedArray.is_same_as(self, before: SectionedArray<K, C, V>) -> Bool {
  @entries.is_same_as(before.entries)
    and identical(@sections, before.sections)
    and identical(@fresh, before.fresh)
    and identical(@rounds, before.rounds)
}

spec fn SectionedArray.category(self, key: K) -> C? { @sections.category_at(@entries.place(key)) }

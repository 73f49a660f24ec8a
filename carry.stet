// Takes an entry from one section to another. In each section that it leaves, it trades places
// with the entry at the edge, and then the bound steps over it. So an entry that's already at the
// edge of the next section doesn't move, and nothing counts as changed.
//
// What's past the last bound counts as one more section. A new entry starts there, and one that's
// being removed ends there.

import ./keyed_list { KeyedList, nowhere }
import ./marks { Marks }
import ./sections { Sections }

// Carries the entry at `index` toward the end of the array.
internal fn up<K: Key + Owned, C: Key + Ordered + Copy + Owned, V: Owned>(
  edit entries: KeyedList<K, V>,
  edit sections: Sections<C>,
  edit fresh: Marks,
  index: Size,
  source: Size,
  target: Size,
) {
  proved require can_carry(sections, entries.values.size, index, source, target)
    and source < target <= sections.categories.size
  claim is_carried(entries, sections, old entries, old sections, index, source, target)
  claim is_recategorized(entries, sections, old entries, old sections, index, target)
  claim is_recorded(entries, sections, fresh, old entries, old sections, old fresh)

  if target == source + 1 and index + 1 == sections.bounds[target] {
    sections.step(target, index, edit fresh)
    return
  }

  entries.rotate_up(index, sections.bounds[source + 1..=target])

  // The bounds' sweeps take in the other indexes that were written to.
  fresh.add(index)
  sections.lower(source + 1, target)
}

// Carries the entry at `index` toward the start of the array.
internal fn down<K: Key + Owned, C: Key + Ordered + Copy + Owned, V: Owned>(
  edit entries: KeyedList<K, V>,
  edit sections: Sections<C>,
  edit fresh: Marks,
  index: Size,
  source: Size,
  target: Size,
) {
  proved require can_carry(sections, entries.values.size, index, source, target) and target < source
  claim is_carried(entries, sections, old entries, old sections, index, source, target)
  claim is_recategorized(entries, sections, old entries, old sections, index, target)
  claim is_recorded(entries, sections, fresh, old entries, old sections, old fresh)

  if source == target + 1 and index == sections.bounds[source] {
    sections.step(source, index + 1, edit fresh)
    return
  }

  entries.rotate_down(index, sections.bounds[target + 1..=source])
  fresh.add(index)
  sections.raise(target + 1, source)
}

spec fn can_carry<C: Key + Ordered + Copy + Owned>(
  sections: Sections<C>,
  size: Int,
  index: Int,
  source: Int,
  target: Int,
) -> Bool {
  sections.is_ordered()
    and sections.has_valid_sweeps()
    and (every s in 0..sections.categories.size { s == target or not sections.is_empty(s) })
    and sections.end() <= size
    and index < size
    and (sections.spans(source, index)
      or (source == sections.categories.size and index == sections.end()))
}

// Where the carried entry ends up.
internal spec fn landing(old_bounds: [u32], index: Int, source: Int, target: Int) -> Int {
  if source < target {
    old_bounds[target] - 1
  } else if target < source {
    old_bounds[target + 1]
  } else {
    index
  }
}

// Whether `at` is the edge by which the carried entry leaves `section`. The entry that was there
// ends up where the carried one came in.
spec fn is_in_the_way(old_bounds: [u32], source: Int, target: Int, section: Int, at: Int) -> Bool {
  (source <= section < target and at == old_bounds[section + 1] - 1)
    or (target < section <= source and at == old_bounds[section])
}

internal spec fn is_carried<K: Key + Owned, C: Key + Ordered + Copy + Owned, V: Owned>(
  entries: KeyedList<K, V>,
  sections: Sections<C>,
  old_entries: KeyedList<K, V>,
  old_sections: Sections<C>,
  index: Int,
  source: Int,
  target: Int,
) -> Bool {
  old_bounds = old_sections.bounds
  identical(sections.categories, old_sections.categories)
    and sections.is_ordered()
    and sections.has_valid_sweeps()
    and entries.values.size == old_entries.values.size
    and (every key: K { identical(entries.value(key), old_entries.value(key)) })
    and (every s, bound in sections.bounds {
      bound == old_bounds[s] + Int(target < s <= source) - Int(source < s <= target)
    })
    and every key: K {
      was = old_entries.place(key)
      section = old_sections.section_at(was)
      entries.place(key)
        == if was == index {
          landing(old_bounds, index, source, target)
        } else if is_in_the_way(old_bounds, source, target, section, was) {
          landing(old_bounds, index, source, section)
        } else {
          was
        }
    }
}

// The carried entry has the target's category, and every other has the one that it had.
internal spec fn is_recategorized<K: Key + Owned, C: Key + Ordered + Copy + Owned, V: Owned>(
  entries: KeyedList<K, V>,
  sections: Sections<C>,
  old_entries: KeyedList<K, V>,
  old_sections: Sections<C>,
  index: Int,
  target: Int,
) -> Bool {
  every key: K {
    was = old_entries.place(key)
    sections.category_at(entries.place(key))
      == if was == index { sections.categories.get(target) } else { old_sections.category_at(was) }
  }
}

// An entry's index is fresh just if it already was, or the entry has moved there.
internal spec fn is_recorded<K: Key + Owned, C: Key + Ordered + Copy + Owned, V: Owned>(
  entries: KeyedList<K, V>,
  sections: Sections<C>,
  fresh: Marks,
  old_entries: KeyedList<K, V>,
  old_sections: Sections<C>,
  old_fresh: Marks,
) -> Bool {
  every key: K {
    index = entries.place(key)
    if index != nowhere {
      sections.is_fresh(fresh, index)
        == (old_sections.is_fresh(old_fresh, index) or old_entries.place(key) != index)
    }
  }
}

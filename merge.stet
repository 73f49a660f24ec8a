// Takes all of a section's entries to another section, in order, and moves as few others as it can.
//
// The entries travel as one block. A section that the block passes has to shift by the block's
// size, so that many of its entries go from one end of it to the other, and the rest stay. If it
// hasn't that many, they all go, and the block then wraps around: it's still in order, but from
// some offset on. That's put right once, at the end, since doing it for each small section would
// move the whole block each time.

import ./carry
import ./keyed_list { KeyedList, nowhere }
import ./marks { Marks }
import ./sections { Sections }

// The source's entries join the target at its nearer edge, which leaves the source empty.
internal fn into<K: Key + Owned, C: Key + Ordered + Copy + Owned, V: Owned>(
  edit entries: KeyedList<K, V>,
  edit sections: Sections<C>,
  edit fresh: Marks,
  source: Size,
  target: Size,
) {
  proved require can_merge(sections, entries.values.size, source, target)
    and sections.has_valid_sweeps()
  claim identical(sections.categories, old sections.categories)
  claim sections.is_ordered() and sections.has_valid_sweeps()
  claim every s, bound in sections.bounds {
    count = (old sections).size_of(source)
    bound
      == (old sections).bounds[s]
        + if target < s <= source { count } else if source < s <= target { -count } else { 0 }
  }

  claim is_moved(entries, old entries, old sections, source, target, 0)
  claim every key: K {
    was = (old entries).place(key)
    sections.category_at(entries.place(key))
      == if (old sections).spans(source, was) {
        sections.categories.get(target)
      } else {
        (old sections).category_at(was)
      }
  }

  claim carry.is_recorded(entries, sections, fresh, old entries, old sections, old fresh)

  count = sections.size_of(source)
  if source < target {
    if source + 1 < target { pass_up(edit entries, sections, edit fresh, source, target) }
    sections.shift(source + 1, target, -count, edit fresh)
  } else {
    if target + 1 < source {
      pass_down(edit entries, sections, edit fresh, source, target)
    }

    sections.shift(target + 1, source, count, edit fresh)
  }
}

// Takes the source's entries past the sections between it and a later one. No bound moves.
fn pass_up<K: Key + Owned, C: Key + Ordered + Copy + Owned, V: Owned>(
  edit entries: KeyedList<K, V>,
  sections: Sections<C>,
  edit fresh: Marks,
  source: Size,
  target: Size,
) {
  proved require can_merge(sections, entries.values.size, source, target) and source + 1 < target
  claim is_moved(entries, old entries, sections, source, target, 0)
  claim marks_moves(entries, fresh, old entries, old fresh, 0, 0)

  count = sections.size_of(source)

  // The offset in the block of the entry that was first.
  var head = 0
  for section in source + 1..target {
    invariant 0 <= head < count
    invariant is_moved(entries, old entries, sections, source, section, head)
    invariant marks_moves(
      entries,
      fresh,
      old entries,
      old fresh,
      sections.bounds[section] - count,
      entries.values.size,
    )

    moved = min(count, sections.size_of(section))
    to = sections.bounds[section] - count
    entries.swap_ranges(to, sections.bounds[section + 1] - moved, moved)
    fresh.add_range(to, to + moved)
    head = if head < moved { head - moved + count } else { head - moved }
  }

  start = sections.bounds[target] - count
  entries.bring_forward(start, start + head, start + count)
  fresh.add_range(start, start + count)
}

// The same, for a target that comes before the source.
fn pass_down<K: Key + Owned, C: Key + Ordered + Copy + Owned, V: Owned>(
  edit entries: KeyedList<K, V>,
  sections: Sections<C>,
  edit fresh: Marks,
  source: Size,
  target: Size,
) {
  proved require can_merge(sections, entries.values.size, source, target) and target + 1 < source
  claim is_moved(entries, old entries, sections, source, target, 0)
  claim marks_moves(entries, fresh, old entries, old fresh, 0, 0)

  count = sections.size_of(source)
  var head = 0
  for section in reverse target + 1..source {
    invariant 0 <= head < count
    invariant is_moved(entries, old entries, sections, source, section - 1, head)
    invariant marks_moves(
      entries,
      fresh,
      old entries,
      old fresh,
      0,
      sections.bounds[section] + count,
    )

    moved = min(count, sections.size_of(section))
    to = sections.bounds[section + 1] + count - moved
    entries.swap_ranges(sections.bounds[section], to, moved)
    fresh.add_range(to, to + moved)
    head = if head + moved < count { head + moved } else { head + moved - count }
  }

  start = Int(sections.bounds[target + 1])
  entries.bring_forward(start, start + head, start + count)
  fresh.add_range(start, start + count)
}

// The claims above are written in terms of these definitions.

spec fn can_merge<C: Key + Ordered + Copy + Owned>(
  sections: Sections<C>,
  size: Int,
  source: Int,
  target: Int,
) -> Bool {
  sections.is_ordered()
    and sections.end() == size
    and source != target
    and max(source, target) < sections.categories.size
    and every s in 0..sections.categories.size { s == target or not sections.is_empty(s) }
}

// The block has reached the target's edge, and its first entry is at offset `head` in it.
spec fn is_moved<K: Key + Owned, C: Key + Ordered + Copy + Owned, V: Owned>(
  entries: KeyedList<K, V>,
  old_entries: KeyedList<K, V>,
  old_sections: Sections<C>,
  source: Int,
  target: Int,
  head: Int,
) -> Bool {
  bounds = old_sections.bounds
  count = Int(bounds[source + 1]) - bounds[source]
  start = if source < target { bounds[target] - count } else { Int(bounds[target + 1]) }
  entries.values.size == old_entries.values.size
    and (every key: K { identical(entries.value(key), old_entries.value(key)) })
    and every key: K {
      was = old_entries.place(key)
      section = old_sections.section_at(was)
      entries.place(key)
        == if section == source {
          offset = head + was - bounds[source]
          start + if offset < count { offset } else { offset - count }
        } else if source < section < target and was >= bounds[section + 1] - count {
          was - max(count, Int(bounds[section + 1]) - bounds[section])
        } else if target < section < source and was < bounds[section] + count {
          was + max(count, Int(bounds[section + 1]) - bounds[section])
        } else {
          was
        }
    }
}

// The marks from `start` up to `end` are as they were. Any other index is marked just if it already
// was, or its entry has moved there.
spec fn marks_moves<K: Key + Owned, V: Owned>(
  entries: KeyedList<K, V>,
  fresh: Marks,
  old_entries: KeyedList<K, V>,
  old_fresh: Marks,
  start: Int,
  end: Int,
) -> Bool {
  (every index in start..end { fresh.has(index) == old_fresh.has(index) }) and every key: K {
    index = entries.place(key)
    if index != nowhere and not start <= index < end {
      fresh.has(index) == (old_fresh.has(index) or old_entries.place(key) != index)
    }
  }
}

// Takes all of a section's entries to another section, in order, and moves as few others as it can.
//
// The entries travel as one block. A section that the block passes has to shift by the block's
// size, so that many of its entries go from one end of it to the other, and the rest stay. If it
// hasn't that many, they all go, and the block then wraps around: it's still in order, but from
// some offset on. That's put right once, at the end, since doing it for each small section would
// move the whole block each time.

import ./keyed_list { KeyedList }
import ./marks { Marks }
import ./sections { Sections }

// The source's entries join the target at its nearer edge, which leaves the source empty.
internal fn into<K: Key + Owned, C: Key + Ordered + Copy + Owned, V: Owned>(
  edit entries: KeyedList<K, V>,
  edit sections: Sections<C>,
  edit marks: Marks,
  source: Size,
  target: Size,
) {
  count = sections.size_of(source)
  if source < target {
    if source + 1 < target { pass_up(edit entries, sections, edit marks, source, target) }
    sections.shift(source + 1, target, -count, edit marks)
  } else {
    if target + 1 < source {
      pass_down(edit entries, sections, edit marks, source, target)
    }

    sections.shift(target + 1, source, count, edit marks)
  }
}

// Takes the source's entries past the sections between it and a later one. No bound moves.
fn pass_up<K: Key + Owned, C: Key + Ordered + Copy + Owned, V: Owned>(
  edit entries: KeyedList<K, V>,
  sections: Sections<C>,
  edit marks: Marks,
  source: Size,
  target: Size,
) {
  count = sections.size_of(source)

  // The offset in the block of the entry that was first.
  var head = 0
  for section in source + 1..target {
    moved = min(count, sections.size_of(section))
    to = sections.bounds[section] - count
    entries.swap_ranges(to, sections.bounds[section + 1] - moved, moved)
    marks.add_range(to, to + moved)
    head = if head < moved { head - moved + count } else { head - moved }
  }

  start = sections.bounds[target] - count
  entries.bring_forward(start, start + head, start + count)
  marks.add_range(start, start + count)
}

// The same, for a target that comes before the source.
fn pass_down<K: Key + Owned, C: Key + Ordered + Copy + Owned, V: Owned>(
  edit entries: KeyedList<K, V>,
  sections: Sections<C>,
  edit marks: Marks,
  source: Size,
  target: Size,
) {
  count = sections.size_of(source)
  var head = 0
  for section in reverse target + 1..source {
    moved = min(count, sections.size_of(section))
    to = sections.bounds[section + 1] + count - moved
    entries.swap_ranges(sections.bounds[section], to, moved)
    marks.add_range(to, to + moved)
    head = if head + moved < count { head + moved } else { head + moved - count }
  }

  start = Int(sections.bounds[target + 1])
  entries.bring_forward(start, start + head, start + count)
  marks.add_range(start, start + count)
}

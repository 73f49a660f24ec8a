// Laws about several calls, as functions that make them. This file is only here for its claims.

// This covers the package's modules too. In sectioned.stet, it would also make each user's release
// prove their guards again for its own types, and be rejected if it couldn't.
must not panic

import ./copies
import ./sectioned { Changes, Costs, KeyError, Mirror, Range, SectionedArray }

type Array = SectionedArray<Int, Int, Int>

pub type Edit =
  | insert(Int, Int, Int)
  | remove(Int)
  | recategorize(Int, Int)
  | overwrite(Int, Int)
  | overwrite_section(Int, List<Int>)
  | sort(Int, Map<Int, Int>)
  | give_back(Changes)

fn apply(edit array: Array, one_edit: Edit) {
  claim array.records_changes(old array) and array.keeps_rounds(old array)
  claim terminates

  match one_edit {
    :insert(key, category, value) => array.insert(key, category, value) catch _ { return }
    :remove(key) => _ = array.remove(key)
    :recategorize(key, category) => array.recategorize(key, category) catch _ { return }
    :overwrite(key, value) => overwrite(edit array, key, value)
    :overwrite_section(category, values) => overwrite_section(edit array, category, values)
    :sort(category, depths) => sort(edit array, category, depths)
    :give_back(report) => array.give_back(report)
  }
}

// A mirror that matched the array matches it again, whatever edits the round had.
pub fn edit_then_sync(edit array: Array, edit mirror: Mirror<Int>, edits: [Edit], costs: Costs) {
  claim if (old mirror).values() == (old array).values() { mirror.values() == array.values() }
  claim if array.changes(costs) returns left { left.ranges.is_empty() }
  claim terminates

  spec did_match = mirror.values() == array.values()
  for each_edit in edits {
    // The mirror is only ever wrong at indexes that count as changed.
    invariant if did_match { array.is_tracking(mirror.values()) }

    apply(edit array, each_edit)
  }

  array.sync(edit mirror, costs)
}

pub type MirrorStep = change(Edit) | take_changes(Costs) | sync(Costs) | sync_another(Costs)

// A mirror that's only used with one array matches it after a sync, whatever rounds it missed.
pub fn sync_after_any_rounds(edit array: Array, steps: [MirrorStep], costs: Costs) -> Mirror<Int> {
  claim result.values() == array.values()
  claim terminates

  var mirror = Mirror<Int>.new(), another = Mirror<Int>.new()
  for step in steps {
    invariant array.can_sync(mirror)

    match step {
      :change(one_edit) => apply(edit array, one_edit)
      :take_changes(its_costs) => _ = array.take_changes(its_costs)
      :sync(its_costs) => array.sync(edit mirror, its_costs)
      :sync_another(its_costs) => array.sync(edit another, its_costs)
    }
  }

  array.sync(edit mirror, costs)
  mirror
}

// A mirror that's updated by hand is already right wherever no range reaches.
pub fn reported_ranges(array: Array, mirror: List<Int>, costs: Costs) -> List<Range> {
  claim if array.is_tracking(mirror) {
    every index, value in array.values() {
      result.any(range => range.start <= index < range.end) or mirror.get(index) == value
    }
  }

  array.changes(costs).ranges
}

pub type UploadStep =
  | change(Edit)
  | upload(Costs)
  | fail_to_upload(Costs, Size)  // It stops after this many ranges, and its report is held.
  | give_back_held(Size)

// If every report is uploaded or given back, in any mix with edits, then a buffer matches the array
// after the next good upload.
pub fn upload_or_give_back(
  edit array: Array,
  edit buffer: List<Int>,
  steps: [UploadStep],
  costs: Costs,
) {
  claim if old buffer == (old array).values() { buffer == array.values() }
  claim terminates

  spec did_match = buffer == array.values()
  var held = List<Changes>()
  for step in steps {
    invariant if did_match { is_accounted_for(array, buffer, held) }

    match step {
      :change(one_edit) => apply(edit array, one_edit)
      :upload(its_costs) => {
        report = array.take_changes(its_costs)
        upload(array.values(), report.ranges, edit buffer)
      }
      :fail_to_upload(its_costs, count) => {
        report = array.take_changes(its_costs)
        upload(array.values(), report.ranges.first_items(count), edit buffer)
        held.push(report)
      }
      :give_back_held(at) => if at < held.size { array.give_back(held.remove(at)) }
    }
  }

  for done, report in held {
    invariant if did_match { is_accounted_for(array, buffer, held[done..]) }

    array.give_back(report)
  }

  report = array.take_changes(costs)
  upload(array.values(), report.ranges, edit buffer)
}

fn upload(values: [Int], ranges: [Range], edit buffer: List<Int>) {
  proved require every range in ranges { range.end <= values.size }
  claim buffer.size == values.size
  claim every index, value in values {
    if copies.covers(ranges, index) or (old buffer).get(index) == value { buffer[index] == value }
  }

  buffer.truncate(values.size)
  buffer.grow_to(values.size, 0)
  for range in ranges { copies.copy_range(values, range, edit buffer) }
}

// Wherever the buffer is wrong, the index counts as changed or is in a report that's being held.
spec fn is_accounted_for(array: Array, buffer: [Int], held: [Changes]) -> Bool {
  every index, value in array.values() {
    buffer.get(index) == value
      or array.is_changed(index)
      or any report in held { copies.covers(report.ranges, index) }
  }
}

// A refused insert changes nothing at all. The proof leaves out how a hash table is laid out, and
// no other proof may rest on one that does, so `insert` can't claim this itself.
pub fn try_insert(edit array: Array, key: Int, category: Int, value: Int) fails KeyError {
  claim if fails { identical(array, old array) }

  proof maps_go_by_entries()
  array.insert(key, category, value)
}

// A write through `edit_value` changes only that key's value, and records only its index.
pub fn overwrite(edit array: Array, key: Int, new_value: Int) {
  claim if (old array).has(key) { array.get(key) == new_value }
  claim array.keeps_other_entries(old array, key)
  claim keeps_every_key(array, old array)
  claim array.records_changes(old array)
  claim if (old array).index_of(key) is some(index) {
    array.records_just(old array, index, index + 1)
  } else {
    identical(array, old array)
  }

  claim never panics

  if edit array.edit_value(key) is some(value) { value = new_value }
}

// Writes through `edit_section` change only that section's values, and record only its range.
pub fn overwrite_section(edit array: Array, category: Int, new_values: [Int]) {
  claim if (old array).section(category).size == new_values.size {
    array.section(category) == new_values
  } else {
    array.values() == (old array).values()
  }

  claim every other: Int {
    other == category or array.section(other) == (old array).section(other)
  }

  claim every key: Int {
    (old array).category_of(key) == category or array.get(key) == (old array).get(key)
  }

  claim keeps_every_key(array, old array)
  claim array.records_changes(old array)
  claim array.records_just(
    old array,
    (old array).range_of(category).start,
    (old array).range_of(category).end,
  )
  claim never panics

  edit values = array.edit_section(category)
  if values.size == new_values.size { values.copy_from(new_values) }
}

// Sorting never changes any key's value or category, whatever it's sorted by.
pub fn sort(edit array: Array, category: Int, depths: Map<Int, Int>) {
  claim every key: Int {
    array.get(key) == (old array).get(key)
      and array.category_of(key) == (old array).category_of(key)
  }

  // The section is in order, and of two entries that tie, the first is the one that was first.
  claim every a: Int, b: Int {
    if array.category_of(a) == category
        and array.category_of(b) == category
        and array.get(a) is some(a_value)
        and array.get(b) is some(b_value)
        and array.index_of(a) is some(a_index)
        and array.index_of(b) is some(b_index)
        and (old array).index_of(a) is some(a_was)
        and (old array).index_of(b) is some(b_was) {
      (a_index < b_index)
        == (depth(depths, a_value) < depth(depths, b_value)
          or (depth(depths, a_value) == depth(depths, b_value) and a_was < b_was))
    }
  }

  claim never panics

  array.sort_section(category, value => depth(depths, value))
}

// The depths stand for any way of ordering Ints.
fn depth(depths: Map<Int, Int>, value: Int) -> Int { depths.get(value) else 0 }

// No key has come or gone, and each has the index and the category that it had.
spec fn keeps_every_key(array: Array, before: Array) -> Bool {
  array.size() == before.size() and every key: Int {
    array.index_of(key) == before.index_of(key)
      and array.category_of(key) == before.category_of(key)
  }
}

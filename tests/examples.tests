// The owner's worked examples. They all begin from the same five entries.
import sectioned { Changes, Costs, SectionedArray }

type Array = SectionedArray<Char, Int, Int>

const never_join = Costs { per_copy: 0, per_value: 1 }

// The values are [30, 10, 20, 50, 40], and a round has just ended.
fn start() -> Array {
  var array = Array.new()
  for (key, value) in [('a', 30), ('b', 10), ('c', 20)] { array.insert(key, 1, value) }
  for (key, value) in [('d', 50), ('e', 40)] { array.insert(key, 2, value) }
  _ = array.take_changes(never_join)
  array
}

fn set(edit array: Array, key: Char, new_value: Int) {
  edit value = array.edit_value(key) else panic("the examples only set keys that are there")
  value = new_value
}

fn expect_report(changes: Changes, ranges: Str, size: Int = 5) {
  expect changes.ranges.map(range => "{range.start}..{range.end}").join(" ") == ranges
  expect changes.size == size
}

test "an edit that's made during an upload is in the next report" {
  var array = start()
  set(edit array, 'a', 31)
  expect_report(array.changes(never_join), "0..1")
  set(edit array, 'e', 41)
  array.clear_changes()
  expect_report(array.take_changes(never_join), "4..5")
}

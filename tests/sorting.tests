// Sorting a section, and what that reports.
import sectioned { SectionedArray }
import ./helpers { array_of, expect_report, keys, layout, never_join, set, start }

test "sorting a section moves each key with its value" {
  var array = start()
  array.sort_section(1, value => value)
  expect array.values() == [10, 20, 30, 50, 40] and keys(array) == "bcade" and array.get('a') == 30
  expect_report(array.take_changes(never_join), "0..3")
  array.sort_section(1, value => value)
  array.sort_section(9, value => value)
  expect_report(array.take_changes(never_join), "")
}

test "an entry that a sort leaves in its place isn't reported" {
  var array = start()
  set(edit array, 'b', 25)
  _ = array.take_changes(never_join)
  array.sort_section(1, value => value)
  expect keys(array) == "cbade"
  expect_report(array.take_changes(never_join), "0..1 2..3")
}

test "ties keep their order, and an index with another entry is reported even if it's equal" {
  var array = start()
  set(edit array, 'b', 30)
  _ = array.take_changes(never_join)
  array.sort_section(1, value => value)
  expect array.values() == [20, 30, 30, 50, 40] and keys(array) == "cabde"
  expect_report(array.take_changes(never_join), "0..3")
}

test "a section can be sorted by a depth, with both zeros tied and each NaN last" {
  var array = SectionedArray<Int, Int, F64>.new()
  nan = 0.0 / 0.0
  for key, depth in [nan, 0.0, F64.infinity(), -0.0, -nan, -1.5, 0.0] {
    array.insert(key, 0, depth)
  }

  array.sort_section(0, depth => depth)
  expect List.filled_by(7, index => array.key_at(index)) == [5, 1, 3, 6, 2, 0, 4]
}

test "a section can be sorted by several things, which may be borrowed from the value" {
  var array = array_of("b2 b10 a2 b1 a1 b11")
  array.sort_section('b', word => (-word.size, word[..]))
  expect layout(array) == "a2 a1 | b10 b11 b1 b2" and array.get("b2") == "b2"
}

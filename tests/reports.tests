// Which indexes a round reports after each kind of edit, and how their ranges are joined.
import sectioned { Changes, Costs, Mirror }
import ./helpers {
  array_of, ends, expect_report, expect_take, layout, never_join, set, start, start_with_followers,
}

test "an insert reports the edges that it moved, joined as the costs say" {
  var array = array_of("a1 b1 b2 c1 c2 c3 c4 c5")
  expect ends(array.take_changes(never_join)) == "0..8"

  array.insert("a2", 'a', "a2")
  expect ends(array.changes(never_join)) == "1..2 3..4 8..9"
  expect ends(array.take_changes(Costs { per_copy: 3, per_value: 1 })) == "1..4 8..9"
  expect array.changes(never_join) == Changes { size: 9, ranges: [] }
}

test "each look joins ranges by its own costs, and leaves the round as it was" {
  var (array, p, _) = start_with_followers()
  set(edit array, 'a', 31)
  set(edit array, 'e', 41)
  expect_report(array.changes_for(p, Costs { per_copy: 3, per_value: 1 }), "0..1 4..5")
  expect_report(array.changes_for(p, Costs { per_copy: 4, per_value: 1 }), "0..5")
  expect_report(array.changes_for(p, Costs { per_copy: 1, per_value: 0 }), "0..5")
  expect_report(array.changes_for(p, Costs { per_copy: 0, per_value: 0 }), "0..1 4..5")
  expect_take(edit array, p, "0..1 4..5")
}

test "moving a bound or dropping the last value needs no copy" {
  var array = array_of("a1 a2 b1 b2")
  _ = array.take_changes(never_join)
  array.recategorize("a2", 'b')
  array.remove("b2")
  expect array.changes(never_join) == Changes { size: 3, ranges: [] }
}

test "a bound that moves with no copy, between edits that need one, leaves a gap in the ranges" {
  var array = array_of("a1 b1 b2 b3 b4 b5")
  _ = array.take_changes(never_join)
  array.insert("a2", 'a', "a2")
  array.recategorize("b2", 'a')
  array.insert("a3", 'a', "a3")
  expect ends(array.changes(never_join)) == "1..2 3..4 6..8"
}

test "what changed at a section's edges is still reported once the section has gone" {
  var array = array_of("a1 a2 a3 b1 c1 c2 c3")
  _ = array.take_changes(never_join)
  array.remove("a1")
  array.remove("b1")
  expect layout(array) == "a3 a2 | c2 c3 c1" and ends(array.changes(never_join)) == "0..1 2..4"
}

test "values that are edited in place are reported" {
  var array = array_of("a1 a2 b1 b2 c1")
  _ = array.take_changes(never_join)
  if edit array.edit_value("a1") is some(value) { value = "new" }
  for edit value in array.edit_section('b') { value.add("!") }
  expect array.edit_value("z1") is none and array.edit_section('z').is_empty()
  expect layout(array) == "new a2 | b1! b2! | c1"
  expect ends(array.changes(never_join)) == "0..1 2..4"
}

test "an edit that does nothing isn't reported, but a value that's only lent is" {
  var (array, p, _) = start_with_followers()
  var mirror = Mirror<Int>.new()
  expect_report(array.sync(edit mirror, never_join), "0..5")
  expect array.insert('a', 1, 30) fails :duplicate
  expect array.recategorize('z', 1) fails :missing
  expect array.remove('z') is none and array.edit_value('z') is none
  array.recategorize('b', 1)
  expect array.edit_section(7).is_empty()
  expect_report(array.take_changes(never_join), "")
  expect_take(edit array, p, "")

  expect array.edit_value('b') == 10
  expect_report(array.sync(edit mirror, never_join), "1..2")
  expect_take(edit array, p, "1..2")
}

test "an edit that's made during an upload is in the next report" {
  var array = start()
  set(edit array, 'a', 31)
  expect_report(array.take_changes(never_join), "0..1")
  set(edit array, 'e', 41)
  set(edit array, 'a', 32)
  expect_report(array.take_changes(never_join), "0..1 4..5")
  expect_report(array.take_changes(never_join), "")
}

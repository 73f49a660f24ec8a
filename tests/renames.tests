// Renaming a category, and what that reports. What it does to a mirror is in mirrors.tests.
import sectioned { Costs, Mirror, Range }
import ./helpers {
  Array, array_of, ends, expect_report, expect_take, layout, never_join, start_to_rename,
  start_with_followers,
}

test "a rename that keeps the sections' order leaves nothing to upload" {
  var (array, p) = start_to_rename()
  array.rename_category(20, 25)
  expect array.values() == [30, 10, 20, 50, 40, 60] and array.categories() == [10, 25, 30]
  expect array.range_of(25) == Range { start: 3, end: 5 } and array.section(20).is_empty()
  expect array.get('d') == 50 and array.category_of('d') == 25 and array.index_of('d') == 3
  expect_report(array.take_changes(never_join), "", size: 6)
  expect_take(edit array, p, "", size: 6)
}

test "a category can be used again after it's renamed" {
  var (array, p) = start_to_rename()
  array.rename_category(10, -5)
  array.rename_category(30, 99)
  expect array.categories() == [-5, 20, 99]
  array.insert('g', 30, 70)
  expect array.values() == [30, 10, 20, 50, 40, 70, 60]
  expect array.range_of(99) == Range { start: 6, end: 7 }
  expect_take(edit array, p, "5..7", size: 7)
}

test "renamed entries join a neighboring category, and can be sorted with it" {
  var (array, p) = start_to_rename()
  array.rename_category(20, 10)
  expect array.categories() == [10, 30] and array.section(10) == [30, 10, 20, 50, 40]
  expect_take(edit array, p, "", size: 6)
  array.sort_section(10, value => value)
  expect array.values() == [10, 20, 30, 40, 50, 60]
  expect_take(edit array, p, "0..5", size: 6)
}

test "renames can join all the categories without moving an entry" {
  var (array, _) = start_to_rename()
  array.rename_category(20, 30)
  expect array.categories() == [10, 30] and array.section(30) == [50, 40, 60]
  array.rename_category(30, 10)
  expect array.categories() == [10] and array.range_of(10) == Range { start: 0, end: 6 }
  expect array.values() == [30, 10, 20, 50, 40, 60]
  expect_report(array.take_changes(never_join), "", size: 6)
}

test "renaming a category to itself, or one with no values, changes nothing" {
  var (array, _) = start_to_rename()
  for (from, to) in [(20, 20), (15, 17), (15, 30)] { array.rename_category(from, to) }
  expect array.categories() == [10, 20, 30]
  for (category, start, end) in [(10, 0, 3), (20, 3, 5), (30, 5, 6)] {
    expect array.range_of(category) == Range { start, end }
  }

  expect_report(array.take_changes(never_join), "", size: 6)

  var empty = Array.new()
  empty.rename_category(1, 2)
  expect empty.categories().is_empty()
}

test "a rename that passes a larger section leaves most of it in place" {
  var array = array_of("a1 a2 b1 b2 b3 b4 b5 c1 c2 d1")
  _ = array.take_changes(never_join)
  array.rename_category('a', 'c')
  expect layout(array) == "b4 b5 b1 b2 b3 | a1 a2 c1 c2 | d1"
  expect ends(array.take_changes(never_join)) == "0..2 5..7"
  array.rename_category('d', 'a')
  expect layout(array) == "d1 | b5 b1 b2 b3 b4 | a2 c1 c2 a1"
  expect ends(array.take_changes(never_join)) == "0..1 5..6 9..10"
}

test "renamed entries keep their order as they pass smaller sections" {
  var array = array_of("a1 a2 a3 a4 b1 c1 c2 d1 d2 d3")
  array.rename_category('a', 'e')
  expect layout(array) == "b1 | c1 c2 | d1 d2 d3 | a1 a2 a3 a4"
  array.rename_category('e', 'b')
  expect layout(array) == "b1 a1 a2 a3 a4 | c1 c2 | d1 d2 d3"
}

test "categories can be renamed to the least and the greatest Int" {
  var (array, p, _) = start_with_followers()
  (least, greatest) = (Int.min_value(), Int.max_value())
  array.rename_category(1, least)
  array.rename_category(2, greatest)
  expect_take(edit array, p, "")
  array.insert('f', 0, 60)
  expect array.values() == [30, 10, 20, 60, 40, 50]
  expect_take(edit array, p, "3..4 5..6", size: 6)

  array.rename_category(greatest, least)
  expect array.values() == [30, 10, 20, 40, 50, 60]
  expect array.range_of(least) == Range { start: 0, end: 5 }
  expect_take(edit array, p, "3..6", size: 6)
}

test "a rename that passes a section is reported in every round, under that round's costs" {
  var (array, p, q) = start_with_followers()
  var mirror = Mirror<Int>.new()
  expect_report(array.sync_for(p, edit mirror, never_join), "0..5")
  array.rename_category(2, 0)
  expect array.values() == [50, 40, 20, 30, 10]
  expect_report(array.sync_for(p, edit mirror, never_join), "0..2 3..5")
  expect mirror.values() == array.values()
  expect_report(array.take_changes_for(q, Costs { per_copy: 2, per_value: 1 }), "0..5")
  expect_report(array.take_changes(never_join), "0..2 3..5")
}

test "changes that were waiting before a rename still wait, in every round" {
  var (array, p) = start_to_rename()
  array.insert('g', 10, 70)
  expect array.values() == [30, 10, 20, 70, 40, 50, 60]
  array.rename_category(20, 10)
  expect array.values() == [30, 10, 20, 70, 40, 50, 60]
  expect array.range_of(10) == Range { start: 0, end: 6 }
  expect_take(edit array, p, "3..4 5..7", size: 7)
  expect_report(array.take_changes(never_join), "3..4 5..7", size: 7)
}

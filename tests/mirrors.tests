// What a sync copies into a mirror, and when the mirror is behind.
import sectioned { Mirror, overwrite_mirror, use_up_versions }
import ./helpers {
  Array, array_of, ends, expect_report, expect_take, never_join, set, start, start_to_rename,
  start_with_followers,
}

test "sync fills a new mirror, even after earlier rounds" {
  var array = array_of("a1 a2"), mirror = Mirror<Text>.new()
  _ = array.take_changes(never_join)
  if each(true, false) { array.insert("b1", 'b', "b1") }
  array.sync(edit mirror, never_join)
  expect mirror.values() == array.values()
}

test "a mirror follows an array that shrinks and grows in one round" {
  var array = array_of("a1 a2 a3"), mirror = Mirror<Text>.new()
  array.sync(edit mirror, never_join)
  array.remove("a3")
  for word in ["b1", "b2", "b3"] { array.insert(word, 'b', word) }
  array.remove("b3")
  expect ends(array.sync(edit mirror, never_join)) == "2..4"
  expect mirror.values().join(" ") == "a1 a2 b1 b2"
}

test "sync leaves a mirror alone outside the ranges" {
  var array = array_of("a1 a2 a3"), mirror = Mirror<Text>.new()
  array.sync(edit mirror, never_join)
  overwrite_mirror(edit mirror, ["x", "y", "z"])
  array.remove("a1")
  array.sync(edit mirror, never_join)
  expect mirror.values().join(" ") == "a3 y"
}

test "a mirror that missed a round is copied whole" {
  var array = start(), first = Mirror<Int>.new(), second = Mirror<Int>.new()
  expect_report(array.sync(edit first, never_join), "0..5")
  expect_report(array.sync(edit second, never_join), "0..5")
  set(edit array, 'a', 31)
  expect_report(array.sync(edit first, never_join), "0..1")
  set(edit array, 'e', 41)
  expect_report(array.sync(edit second, never_join), "0..5")
  expect second.values() == [31, 10, 20, 50, 41]
  set(edit array, 'b', 11)
  expect_report(array.sync(edit second, never_join), "1..2")
  expect_report(array.sync(edit first, never_join), "0..5")
  expect first.values() == [31, 11, 20, 50, 41]
}

test "taking the changes leaves a mirror behind only if there were some" {
  var array = start(), mirror = Mirror<Int>.new()
  array.sync(edit mirror, never_join)
  expect_report(array.take_changes(never_join), "")
  set(edit array, 'b', 11)
  expect_report(array.sync(edit mirror, never_join), "1..2")

  set(edit array, 'a', 31)
  _ = array.take_changes(never_join)
  expect_report(array.sync(edit mirror, never_join), "0..5")
  expect mirror.values() == [31, 11, 20, 50, 40]

  set(edit array, 'a', 32)
  _ = array.take_changes(never_join)
  for key in "abcde".chars { array.remove(key) }
  expect_report(array.sync(edit mirror, never_join), "", size: 0)
  expect mirror.values().is_empty()
}

test "a round that only shrank the array leaves no mirror behind" {
  var array = start(), mirror = Mirror<Int>.new()
  array.sync(edit mirror, never_join)
  set(edit array, 'e', 41)
  array.remove('e')
  expect_report(array.take_changes(never_join), "", size: 4)
  array.insert('f', 2, 60)
  expect_report(array.sync(edit mirror, never_join), "4..5")
  expect mirror.values() == [30, 10, 20, 50, 60]
}

test "a follower's mirror is left behind only by that follower's rounds" {
  var (array, p, q) = start_with_followers()
  var m = Mirror<Int>.new(), n = Mirror<Int>.new()
  expect_report(array.sync_for(p, edit m, never_join), "0..5")
  expect_report(array.sync_for(q, edit n, never_join), "0..5")
  set(edit array, 'a', 31)
  expect_report(array.sync_for(p, edit m, never_join), "0..1")
  set(edit array, 'e', 41)
  _ = array.take_changes(never_join)
  expect_report(array.sync_for(q, edit n, never_join), "0..1 4..5")
  expect_report(array.sync_for(p, edit m, never_join), "4..5")
  set(edit array, 'b', 11)
  _ = array.take_changes_for(p, never_join)
  expect_report(array.sync_for(p, edit m, never_join), "0..5")
  expect_report(array.sync_for(q, edit n, never_join), "1..2")
  for mirror in [m, n] { expect mirror.values() == [31, 11, 20, 50, 41] }
}

test "a mirror that goes from one round to another is copied whole" {
  var (array, p, q) = start_with_followers()
  var mirror = Mirror<Int>.new()
  expect_report(array.sync(edit mirror, never_join), "0..5")
  set(edit array, 'a', 31)
  expect_take(edit array, p, "0..1")
  expect_report(array.sync(edit mirror, never_join), "0..1")
  set(edit array, 'b', 11)
  expect_report(array.sync_for(q, edit mirror, never_join), "0..5")
  expect_report(array.sync_for(p, edit mirror, never_join), "0..5")
  expect_report(array.sync(edit mirror, never_join), "0..5")
  expect mirror.values() == [31, 11, 20, 50, 40]
  expect_report(array.sync(edit mirror, never_join), "")
}

test "a rename puts no mirror behind" {
  var (array, p) = start_to_rename()
  var mirror = Mirror<Int>.new()
  expect_report(array.sync_for(p, edit mirror, never_join), "0..6", size: 6)
  array.rename_category(20, 25)
  expect_take(edit array, p, "", size: 6)
  expect_report(array.sync_for(p, edit mirror, never_join), "", size: 6)
  set(edit array, 'd', 51)
  array.rename_category(25, 22)
  expect_report(array.sync_for(p, edit mirror, never_join), "3..4", size: 6)
  expect mirror.values() == [30, 10, 20, 51, 40, 60]
}

test "a mirror matches after an undo and a redo" {
  var array = Array.new(), mirror = Mirror<Int>.new()
  for (key, value) in [('a', 0), ('b', 10), ('c', 20)] { array.insert(key, 1, value) }
  array.sync(edit mirror, never_join)
  first = copy array
  set(edit array, 'a', 99)
  array.sync(edit mirror, never_join)
  second = copy array

  array.restore(first)
  set(edit array, 'c', 21)
  array.sync(edit mirror, never_join)
  expect mirror.values() == [0, 10, 21]
  array.restore(second)
  array.sync(edit mirror, never_join)
  expect mirror.values() == [99, 10, 20]
}

test "a mirror is copied whole after each restore, and then gets just the edits again" {
  var (array, _, _) = start_with_followers()
  var mirror = Mirror<Int>.new()
  expect_report(array.sync(edit mirror, never_join), "0..5")
  first = copy array
  set(edit array, 'a', 99)
  expect_report(array.sync(edit mirror, never_join), "0..1")
  second = copy array

  array.restore(first)
  set(edit array, 'c', 21)
  expect_report(array.sync(edit mirror, never_join), "0..5")
  expect mirror.values() == [30, 10, 21, 50, 40]
  array.restore(second)
  expect_report(array.sync(edit mirror, never_join), "0..5")
  expect mirror.values() == [99, 10, 20, 50, 40]
  set(edit array, 'e', 41)
  expect_report(array.sync(edit mirror, never_join), "4..5")
}

test "mirrors still match once the versions have run out" {
  var array = array_of("a1"), first = Mirror<Text>.new(), second = Mirror<Text>.new()
  use_up_versions(edit array)
  for word in ["a2", "a3", "a4", "a5"] {
    array.sync(edit first, never_join)
    expect first.values() == array.values()
    for edit value in array.edit_section('a') { value.add("!") }
    array.sync(edit second, never_join)
    expect second.values() == array.values()
    array.insert(word, 'a', word)
  }
}

test "mirrors still match through followers once the versions have run out" {
  var array = array_of("a1"), mirror = Mirror<Text>.new()
  use_up_versions(edit array)
  for follower in List.filled_by(4, _ => array.add_follower()) {
    for _ in 0..2 {
      for edit value in array.edit_section('a') { value.add("!") }
      _ = array.take_changes_for(follower, never_join)
      array.sync_for(follower, edit mirror, never_join)
      expect mirror.values() == array.values()
    }
  }
}

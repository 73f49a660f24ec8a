// Going back to a saved array. What that does to a mirror is in mirrors.tests.
import sectioned { Mirror, Range }
import ./helpers {
  Array, array_of, ends, expect_report, expect_take, layout, never_join, set, start,
  start_with_followers,
}

test "a restore brings back the entries, and counts them all as changed in every round" {
  var (array, p, q) = start_with_followers()
  saved = copy array
  set(edit array, 'a', 99)
  array.insert('f', 1, 60)
  _ = array.take_changes(never_join)
  for follower in [p, q] { _ = array.take_changes_for(follower, never_join) }

  array.restore(saved)
  expect array.values() == [30, 10, 20, 50, 40] and array.get('a') == 30 and not array.has('f')
  expect array.range_of(2) == Range { start: 3, end: 5 }
  expect_report(array.take_changes(never_join), "0..5")
  for follower in [p, q] { expect_take(edit array, follower, "0..5") }
  expect_take(edit array, p, "")
}

test "a buffer of your own is told of an undo" {
  var array = start()
  saved = copy array
  set(edit array, 'a', 99)
  expect_report(array.take_changes(never_join), "0..1")
  array.restore(saved)
  expect_report(array.take_changes(never_join), "0..5")
}

test "a restore adds, drops and revives no follower" {
  var (array, p, q) = start_with_followers()
  saved = copy array
  array.drop_follower(p)
  r = array.add_follower()
  expect_take(edit array, r, "0..5")

  array.restore(saved)
  expect array.take_changes_for(p, never_join) fails :dropped
  for follower in [r, q] { expect_take(edit array, follower, "0..5") }
  expect not [p, q, r].has(array.add_follower())
  expect array.take_changes_for(p, never_join) fails :dropped
}

test "an array that was built separately can be restored, even an empty one" {
  var (array, p, q) = start_with_followers()
  var mirror = Mirror<Int>.new(), level = Array.new()
  expect_report(array.sync_for(p, edit mirror, never_join), "0..5")
  set(edit array, 'e', 41)
  report = array.take_changes_for(q, never_join)
  expect_report(report, "4..5")

  level.insert('x', 9, 7)
  array.restore(level)
  array.give_back_for(q, report)
  expect_take(edit array, q, "0..1", size: 1)
  expect_report(array.sync_for(p, edit mirror, never_join), "0..1", size: 1)
  expect mirror.values() == [7]

  array.restore(Array.new())
  expect_report(array.sync_for(p, edit mirror, never_join), "", size: 0)
  expect mirror.values().is_empty()
}

test "an array can be restored from itself" {
  var array = array_of("a1 b1")
  _ = array.take_changes(never_join)
  array.restore(array)
  expect layout(array) == "a1 | b1" and ends(array.changes(never_join)) == "0..2"
}

// Adding, resetting and dropping followers, and what each one's round reports. Their mirrors are
// in mirrors.tests, and their give-backs in give_backs.tests.
import sectioned { Follower, Mirror }
import ./helpers { array_of, expect_report, expect_take, never_join, set, start_with_followers }

test "each follower gets the changes since its own last take" {
  var (array, p, q) = start_with_followers()
  r = array.add_follower()
  expect_take(edit array, r, "0..5")
  set(edit array, 'a', 31)
  expect_take(edit array, p, "0..1")
  set(edit array, 'c', 21)
  expect_take(edit array, q, "0..1 2..3")
  set(edit array, 'e', 41)
  expect_take(edit array, r, "0..1 2..3 4..5")
  set(edit array, 'b', 11)
  for _ in 0..2 { expect_report(array.changes_for(p, never_join), "1..3 4..5") }
  expect_take(edit array, p, "1..3 4..5")
  expect_take(edit array, p, "")
  expect_report(array.take_changes(never_join), "0..3 4..5")
}

test "an insert, a sort and an edit of a section count for every follower" {
  var (array, p, q) = start_with_followers()
  array.insert('f', 1, 5)
  expect array.values() == [30, 10, 20, 5, 40, 50]
  expect_take(edit array, p, "3..4 5..6", size: 6)
  array.sort_section(1, value => value)
  expect_take(edit array, p, "0..1 3..4", size: 6)
  for edit value in array.edit_section(2) { value += 1 }
  expect_take(edit array, q, "0..1 3..6", size: 6)
  expect_take(edit array, p, "4..6", size: 6)
}

test "a follower keeps up with an array that shrinks and grows again" {
  var (array, p, q) = start_with_followers()
  set(edit array, 'e', 41)
  report = array.take_changes_for(p, never_join)
  expect_report(report, "4..5")
  for key in "ed".chars { array.remove(key) }
  array.give_back_for(p, report)
  expect_take(edit array, p, "", size: 3)
  array.insert('f', 2, 60)
  array.insert('g', 1, 70)
  expect array.values() == [30, 10, 20, 70, 60]
  expect_take(edit array, q, "3..5")
  expect_take(edit array, p, "3..5")
}

test "a follower that's reset gets all that's left in the array" {
  var (array, p, q) = start_with_followers()
  array.reset_follower(p)
  set(edit array, 'a', 31)
  expect_take(edit array, q, "0..1")
  array.remove('e')
  expect_take(edit array, p, "0..4", size: 4)
  expect_report(array.take_changes(never_join), "0..1", size: 4)
  for key in "abcd".chars { array.remove(key) }
  array.reset_follower(p)
  expect_take(edit array, p, "", size: 0)
}

test "every use of a dropped follower fails, and changes nothing" {
  var (array, p, q) = start_with_followers()
  var mirror = Mirror<Int>.new()
  report = array.sync_for(p, edit mirror, never_join)
  expect_report(report, "0..5")
  set(edit array, 'a', 31)
  array.drop_follower(p)
  r = array.add_follower()

  expect array.changes_for(p, never_join) fails :dropped
  expect array.take_changes_for(p, never_join) fails :dropped
  expect array.give_back_for(p, report) fails :dropped
  expect array.reset_follower(p) fails :dropped
  expect array.sync_for(p, edit mirror, never_join) fails :dropped
  expect array.drop_follower(p) fails :dropped
  expect mirror.values() == [30, 10, 20, 50, 40]

  expect_take(edit array, r, "0..5")
  expect_take(edit array, q, "0..1")
  expect_report(array.sync_for(r, edit mirror, never_join), "0..5")
  expect mirror.values() == [31, 10, 20, 50, 40]
}

test "a dropped follower's handle finds none of those that are added later" {
  var array = array_of("a1"), dropped = List<Follower>()
  for _ in 0..300 {
    follower = array.add_follower()
    for handle in dropped { expect array.drop_follower(handle) fails :dropped }
    array.drop_follower(follower)
    dropped.push(follower)
  }
}

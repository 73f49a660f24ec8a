// Giving a report back after an upload that failed, and which rounds accept it.
import sectioned { Changes, Costs, Mirror, Range }
import ./helpers { expect_report, expect_take, never_join, set, start, start_with_followers }

test "reports can be given back late, in any order and more than once" {
  var array = start()
  set(edit array, 'a', 31)
  first = array.take_changes(never_join)
  expect_report(first, "0..1")
  set(edit array, 'e', 41)
  second = array.take_changes(never_join)
  expect_report(second, "4..5")
  set(edit array, 'c', 21)
  for report in [second, first, first] { array.give_back(report) }
  expect_report(array.take_changes(never_join), "0..1 2..3 4..5")
}

test "giving back takes in a joined gap, but not an index that has gone" {
  var array = start()
  set(edit array, 'c', 21)
  set(edit array, 'e', 41)
  report = array.take_changes(Costs { per_copy: 2, per_value: 1 })
  expect_report(report, "2..5")
  array.remove('e')
  array.give_back(report)
  expect_report(array.take_changes(never_join), "2..4", size: 4)
}

test "giving back costs nothing for indexes that are far past the end" {
  var array = start()
  far = 1 << 55
  ranges: List<Range> = [Range { start: far - 1, end: far }, Range { start: 3, end: far }]
  array.give_back(Changes { size: far, ranges })
  expect_report(array.take_changes(never_join), "3..5")
}

test "a joined gap, or a report that's given back, counts in no other round" {
  var (array, p, q) = start_with_followers()
  set(edit array, 'a', 31)
  set(edit array, 'c', 21)
  costs = Costs { per_copy: 2, per_value: 1 }
  (report, own_report) = (array.take_changes_for(p, costs), array.take_changes(costs))
  expect_report(report, "0..3")
  expect_report(own_report, "0..3")
  array.give_back_for(p, report)
  expect_report(array.take_changes(never_join), "")
  array.give_back(own_report)
  expect_take(edit array, q, "0..1 2..3")
  expect_take(edit array, p, "0..3")
  expect_report(array.take_changes(never_join), "0..3")
}

test "a report that's given to the wrong follower is refused, so its edit isn't lost" {
  var (array, p, q) = start_with_followers()
  set(edit array, 'b', 11)
  report = array.take_changes_for(p, never_join)
  array.give_back_for(q, report) catch :wrong_round { array.give_back_for(p, report) }
  expect_take(edit array, p, "1..2")
}

test "a report is refused by every other round, which changes nothing" {
  var (array, p, q) = start_with_followers()
  set(edit array, 'b', 11)
  (p_report, q_report) =
    (array.take_changes_for(p, never_join), array.take_changes_for(q, never_join))
  own_report = array.take_changes(never_join)
  for report in [p_report, q_report, own_report] { expect_report(report, "1..2") }

  expect array.give_back_for(q, p_report) fails :wrong_round
  expect array.give_back(p_report) fails :wrong_round
  expect array.give_back_for(p, own_report) fails :wrong_round
  for follower in [p, q] { expect_take(edit array, follower, "") }
  expect_report(array.take_changes(never_join), "")
  array.give_back_for(p, p_report)
  expect_take(edit array, p, "1..2")
}

test "a sync's report can be given back, but only to its own round" {
  var (array, p, q) = start_with_followers()
  var mirror = Mirror<Int>.new()
  report = array.sync_for(p, edit mirror, never_join)
  expect_report(report, "0..5")
  expect array.give_back(report) fails :wrong_round
  expect array.give_back_for(q, report) fails :wrong_round
  array.give_back_for(p, report)
  expect_report(array.sync_for(p, edit mirror, never_join), "0..5")
  expect_report(array.sync_for(p, edit mirror, never_join), "")
  expect_take(edit array, q, "")
  expect_report(array.take_changes(never_join), "")
}

test "a trimmed report keeps its round, and one that's made by hand has none" {
  var (array, p, q) = start_with_followers()
  set(edit array, 'a', 31)
  set(edit array, 'c', 21)
  var report = array.take_changes_for(p, never_join)
  expect_report(report, "0..1 2..3")
  report.ranges.remove(0)
  expect array.give_back_for(q, report) fails :wrong_round
  array.give_back_for(p, report)
  expect_take(edit array, p, "2..3")

  array.give_back_for(q, Changes { size: 5, ranges: [Range { start: 4, end: 5 }] })
  q_report = array.take_changes_for(q, never_join)
  expect_report(q_report, "0..1 2..3 4..5")

  array.drop_follower(p)
  r = array.add_follower()
  expect array.give_back_for(p, q_report) fails :dropped
  expect array.give_back_for(r, report) fails :wrong_round
}

test "a look's report keeps its round, even with no ranges, and equals any with the same copies" {
  var (array, p, q) = start_with_followers()
  (look, own_look) = (array.changes_for(p, never_join), array.changes(never_join))
  expect look == own_look and look == Changes { size: 5, ranges: [] }
  expect look != Changes { size: 4, ranges: [] }
  expect look != Changes { size: 5, ranges: [Range { start: 0, end: 1 }] }
  expect array.give_back_for(q, Changes { ..look, ranges: [] }) fails :wrong_round
  expect array.give_back_for(p, own_look) fails :wrong_round
}

test "a report keeps its round through a restore, and later edits are reported as usual" {
  var (array, p, q) = start_with_followers()
  set(edit array, 'b', 11)
  report = array.take_changes_for(p, never_join)
  saved = copy array
  for key in "ad".chars { array.remove(key) }
  expect_report(array.take_changes(never_join), "0..3", size: 3)

  array.restore(saved)
  expect array.give_back_for(q, report) fails :wrong_round
  array.remove('a')
  array.rename_category(1, 3)
  expect array.values() == [40, 50, 20, 11]
  for follower in [p, q] { expect_take(edit array, follower, "0..4", size: 4) }
  set(edit array, 'b', 12)
  expect_take(edit array, p, "3..4", size: 4)
}

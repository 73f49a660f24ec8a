// What a caller's mistakes lead to.
import sectioned { Mirror }
import ./helpers { array_of, never_join, start_with_followers }

test "each error says what went wrong" {
  var (array, p, q) = start_with_followers()
  var printed = List<Text>()
  array.insert('a', 1, 30) catch e { printed.push("{e}") }
  array.recategorize('z', 1) catch e { printed.push("{e}") }
  array.give_back_for(q, array.take_changes_for(p, never_join)) catch e { printed.push("{e}") }
  array.drop_follower(q)
  _ = array.take_changes_for(q, never_join) catch e { printed.push("{e}") }
  expect printed == [
    "the key is already in the array",
    "the key isn't in the array",
    "the report came from another round",
    "the follower has been dropped",
  ]
}

test "another array's handle and mirror cause no panic" {
  var other = array_of("a1 a2 a3 a4"), mirror = Mirror<Text>.new()
  follower = other.add_follower()
  report = other.sync_for(follower, edit mirror, never_join)

  var array = array_of(each("", "b1", "b1 b2 b3 b4 b5"))
  if each(true, false) {
    expect array.sync_for(follower, edit mirror, never_join) fails :dropped
  } else {
    // This follower has the same id, so the other array's handle finds it.
    _ = array.take_changes_for(array.add_follower(), never_join)
    array.give_back_for(follower, report)
    array.sync_for(follower, edit mirror, never_join)
    expect mirror.values().size == array.size()
  }
}

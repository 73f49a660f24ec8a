// Runs the laws on arrays with real entries.

// There are few of these, so that edits often name the same key or category.
type Few = Int where 0 <= it < 6

fn edit_of(kind: Few, key: Few, category: Few, value: Int) -> Edit {
  match kind {
    0 | 1 => :insert(key, category, value)
    2 => :remove(key)
    3 => :recategorize(key, category)
    4 => :overwrite(key, value)
    else => :overwrite_section(category, [value])
  }
}

fn call_of(kind: Few, costs: Costs) -> Call {
  match kind {
    0 | 1 => :take_changes(costs)
    2 => :sync(costs)
    3 => :give_back(Changes { size: 3, ranges: [Range { start: 1, end: 3 }] })
    4 => :reset
    5 => :drop
  }
}

fn three_rounds(edit array: Array) -> List<Follower?> {
  [none, array.add_follower(), array.add_follower()]
}

test "a mirror catches up after any edits" (first: [Few; 5], steps: List<[Few; 3]>, costs: Costs) {
  var array = Array.new(), mirror = Mirror<Int>.new()
  for key, category in first { array.insert(key, category, key) }
  array.sync(edit mirror, costs)

  var edits = List<Edit>()
  for turn, [kind, key, category] in steps { edits.push(edit_of(kind, key, category, 10 + turn)) }

  _ = look_then_sync(edit array, none, edit mirror, edits, costs)
  expect mirror.values() == array.values()
}

test "a mirror catches up after renames" (first: [Few; 9], steps: List<[Few; 5]>, costs: Costs) {
  var array = Array.new(), mirror = Mirror<Int>.new()
  for key, category in first { array.insert(key, category, key) }
  array.sync(edit mirror, costs)

  var edits = List<Edit>()
  for turn, [kind, key, category, from, to] in steps {
    edits.extend([edit_of(kind, key, category, 10 + turn), :rename(from, to)])
  }

  _ = look_then_sync(edit array, none, edit mirror, edits, costs)
  expect mirror.values() == array.values()
}

test "a mirror is right outside the ranges" (first: [Few; 6], key: Few, to: Few, costs: Costs) {
  var array = Array.new(), mirror = Mirror<Int>.new()
  for id, category in first { array.insert(id, category, id) }
  array.sync(edit mirror, costs)

  array.insert(9, to, 9)
  array.remove(key)
  before = copy mirror.values()
  ranges = look_then_sync(edit array, none, edit mirror, [], costs)
  for index, value in array.values() {
    expect before[index] == value or ranges.any(range => range.start <= index < range.end)
  }
}

test "a buffer catches up after failed uploads" (first: [Few; 5], drawn: List<[Few; 4]>) {
  var array = Array.new(), buffer = List<Int>(), steps = List<UploadStep>()
  rounds = three_rounds(edit array)
  for key, category in first { steps.push(:change(:insert(key, category, key))) }
  for turn, [then, kind, a, b] in drawn {
    steps.push(:change(edit_of(kind, a, b, 10 + turn)))
    costs = Costs { per_copy: a, per_value: 1 }
    if then == 0 { steps.push(:upload(costs)) }
    if then is 1 | 2 { steps.push(:fail_to_upload(costs, b / 2)) }
    if then == 3 { steps.push(:give_back_held(b / 2)) }
    if then == 4 { steps.push(:call_another(rounds[a % 3], call_of(b, costs))) }
    if then == 5 and a == 0 { steps.push(:replace_buffer([b])) }
  }

  upload_or_give_back(edit array, rounds[each(0, 1)], edit buffer, steps, Costs {
    per_copy: 0,
    per_value: 1,
  })

  expect buffer == array.values()
}

test "a mirror catches up whatever rounds it missed" (first: [Few; 5], drawn: List<[Few; 4]>) {
  var array = Array.new(), steps = List<MirrorStep>()
  rounds = three_rounds(edit array)
  last = each(0, 1)
  for key, category in first { array.insert(key, category, key) }
  for turn, [then, kind, a, b] in drawn {
    steps.push(:change(edit_of(kind, a, b, 10 + turn)))
    costs = Costs { per_copy: a, per_value: 1 }
    if then is 0 | 1 { steps.push(:sync(rounds[last], costs)) }
    if then == 2 { steps.push(:call(rounds[last], :sync(costs))) }
    if then == 3 { steps.push(:call(rounds[last], :take_changes(costs))) }
    if then == 4 and a < 3 { steps.push(:sync(rounds[a], costs)) }
    if then == 4 and a >= 3 { steps.push(:call(rounds[2], call_of(b, costs))) }
  }

  mirror =
    sync_after_any_rounds(edit array, steps, rounds[last], Costs { per_copy: 0, per_value: 1 })
  expect mirror.values() == array.values()
}

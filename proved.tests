// Runs the laws on arrays with real entries.

// There are few of these, so that edits often name the same key or category.
type Few = Int where 0 <= it < 6

test "a mirror catches up after any edits" (first: [Few; 5], steps: List<[Few; 3]>, costs: Costs) {
  var array = Array.new(), mirror = List<Int>()
  for key, category in first { array.insert(key, category, key) }
  array.sync(edit mirror, costs)

  var edits = List<Edit>()
  for turn, [kind, key, category] in steps {
    edits.push(match kind {
      0 | 1 => :insert(key, category, 10 + turn)
      2 => :remove(key)
      3 => :recategorize(key, category)
      4 => :overwrite(key, 10 + turn)
      else => :overwrite_section(category, [10 + turn])
    })
  }

  edit_then_sync(edit array, edit mirror, edits, costs)
  expect mirror == array.values()
}

test "a mirror is right outside the ranges" (first: [Few; 6], key: Few, to: Few, costs: Costs) {
  var array = Array.new(), mirror = List<Int>()
  for id, category in first { array.insert(id, category, id) }
  array.sync(edit mirror, costs)

  array.insert(9, to, 9)
  array.remove(key)
  ranges = reported_ranges(array, mirror, costs)
  for index, value in array.values() {
    expect mirror[index] == value or ranges.any(range => range.start <= index < range.end)
  }
}

test "next finds both ends of a run, wherever they fall in a word" {
  start = each(0, 1, 63, 64, 65, 200)
  end = start + each(1, 63, 64, 65, 200)
  var marks = Marks.new()
  if each(true, false) {
    marks.add_range(start, end)
  } else {
    for index in start..end { marks.add(index) }
  }

  expect marks.next(true, 0, 1000) == start and marks.next(false, start, 1000) == end
  expect marks.next(true, end, 1000) == 1000 and marks.next(false, start, end - 1) == end - 1
}

test "cleared marks don't come back when the set grows again" {
  var marks = Marks.new()
  marks.add(3)
  marks.clear()
  marks.add(70)
  expect marks.next(true, 0, 100) == 70
}

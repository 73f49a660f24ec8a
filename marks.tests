// The runs, with their pieces put together.
fn runs(marks: Marks) -> List<(Size, Size)> {
  var found = List<(Size, Size)>()
  marks.each_run((_, start, end) => {
    if found.last()?.1 == start { found[found.size - 1].1 = end } else { found.push((start, end)) }
  })

  found
}

test "both ends of a run are found, wherever they fall in a word or in the summary" {
  start = each(0, 1, 63, 64, 65, 200, 4095, 4096)
  end = start + each(1, 63, 64, 65, 200, 9000)
  var marks = Marks.new()
  if each(true, false) {
    marks.add_range(start, end)
  } else {
    for index in start..end { marks.add(index) }
  }

  expect runs(marks) == [(start, end)]
}

test "runs that share a word are kept apart, and an empty range adds nothing" {
  var marks = Marks.new()
  marks.add(63)
  marks.add_range(2, 5)
  marks.add_range(7, 7)
  marks.add(0)
  expect runs(marks) == [(0, 1), (2, 5), (63, 64)]
}

test "cleared marks don't come back when their words are used again" {
  var marks = Marks.new()
  marks.add(3)
  marks.add_range(4000, 5000)
  marks.clear()
  expect runs(marks).is_empty()

  for index in [5, 70, 4500] { marks.add(index) }
  expect runs(marks) == [(5, 6), (70, 71), (4500, 4501)]
}

test "a set takes in all of another, whichever is longer" {
  var short = Marks.new(), long = Marks.new()
  short.add_range(2, 70)
  long.add_range(69, 72)
  for index in [0, 4095, 9000] { long.add(index) }

  var (marks, other) = each((short, long), (long, short))
  marks.add_all(other)
  marks.add_all(Marks.new())
  expect runs(marks) == [(0, 1), (2, 72), (4095, 4096), (9000, 9001)]
}

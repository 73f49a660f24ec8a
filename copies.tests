// Plans for a picture of an array, in which x is a value that has changed.
fn planned(picture: Str, per_copy: Cost, per_value: Cost) -> Text {
  var changed = Marks.new()
  for index, byte in picture.bytes {
    if byte == 'x' { changed.add(index) }
  }

  ranges = plan(changed, picture.size, Costs { per_copy, per_value })
  ranges.map(range => "{range.start}..{range.end}").join(" ")
}

test "with no changes there's nothing to copy" {
  expect planned("", 5, 1) == "" and planned("....", 5, 0) == ""
}

test "a gap is joined only if that's cheaper, and not on a tie" {
  expect planned(".xx..x...x.", 7, 2) == "1..10"
  expect planned(".xx..x...x.", 6, 2) == "1..6 9..10"
  expect planned(".xx..x...x.", 4, 2) == "1..3 5..6 9..10"
}

test "either cost may be nothing" {
  expect planned("xx.x", 0, each(0, 1)) == "0..2 3..4"
  expect planned(".x....x.", 1, 0) == "1..7"
}

test "the largest costs don't overflow" {
  most = Int.max_value()
  expect planned("x.x..x", most, most - 1) == "0..3 5..6"
}

// Tries every start for the last range, without supposing anything about gaps.
fn least_cost(is_changed: [Bool], costs: Costs) -> Int {
  var least: List<Int> = [0]
  for end in 1..=is_changed.size {
    var best = if is_changed[end - 1] { Int.max_value() } else { least[end - 1] }
    for start in 0..end {
      best = min(best, least[start] + costs.per_copy + (end - start) * costs.per_value)
    }

    least.push(best)
  }

  least[is_changed.size]
}

test "no plan is cheaper, for any changes among ten values" {
  costs = Costs { per_copy: each(0..8), per_value: each(0..4) }
  offset = 59  // This puts the ten across two words of the marks.
  for pattern in 0..1024 {
    is_changed = List.filled_by(10, index => ((pattern >> index) & 1) == 1)
    var changed = Marks.new()
    for index in 0..10 {
      if is_changed[index] { changed.add(offset + index) }
    }

    ranges = plan(changed, offset + 10, costs)
    for index in 0..10 {
      expect not is_changed[index] or ranges.any(range => range.start <= offset + index < range.end)
    }

    cost = ranges.sum(range => costs.per_copy + range.size() * costs.per_value)
    expect cost == least_cost(is_changed, costs)
  }
}

// The proof that deciding each gap by itself gives a plan that no other can beat. It works out
// `least_cost` an index at a time, and shows that the plan costs that, and any other at least that.

part of copies

internal proof fn no_cover_is_cheaper(ranges: [Range], changed: Marks, size: Size, costs: Costs) {
  require is_cheapest_cover(ranges, changed, size, costs)
  claim has_no_cheaper_cover(ranges, changed, size, costs)

  plan_costs_least(ranges, ranges.size, changed, size, costs)
  prove every others: List<Range> {
    if covers_changes(others, changed, size) {
      least_cost(changed, size, costs) <= total_cost(others, costs)
    }
  } by {
    any_cover_costs_more(others, changed, size, costs)
  }
}

// The least that it can cost to copy the changes below `size`.
spec fn least_cost(changed: Marks, size: Int, costs: Costs) -> Int {
  if size <= 0 { return 0 }
  last = size - 1
  least_cost(changed, last, costs)
    + if changed.has(last) { cost_to_reach(changed, last, costs) + costs.per_value } else { 0 }
}

// What it costs to get a copy as far as `index`, by starting one or by stretching the last.
spec fn cost_to_reach(changed: Marks, index: Int, costs: Costs) -> Int {
  claim 0 <= result <= costs.per_copy

  if index <= 0 { return costs.per_copy }
  if changed.has(index - 1) { return 0 }
  min(costs.per_copy, cost_to_reach(changed, index - 1, costs) + costs.per_value)
}

// The cost so far, with a copy that's ready to take the value at `index`.
spec fn running_cost(changed: Marks, index: Int, costs: Costs) -> Int {
  least_cost(changed, index, costs) + cost_to_reach(changed, index, costs)
}

proof fn any_cover_costs_more(ranges: [Range], changed: Marks, size: Size, costs: Costs) {
  require covers_changes(ranges, changed, size)
  claim least_cost(changed, size, costs) <= total_cost(ranges, costs)
  decreases size

  if size > 0 and not changed.has(size - 1) {
    any_cover_costs_more(ranges, changed, size - 1, costs)
  } else if ranges.find_where(range => range.start < size <= range.end) is some(at) {
    spec start = ranges[at].start
    any_cover_costs_more(ranges.without(at), changed, start, costs)
    stretching_is_enough(changed, start, size, costs)
  }
}

proof fn stretching_is_enough(changed: Marks, start: Size, end: Size, costs: Costs) {
  require start <= end
  claim running_cost(changed, end, costs)
    <= running_cost(changed, start, costs) + (end - start) * costs.per_value
  decreases end

  if start < end { stretching_is_enough(changed, start, end - 1, costs) }
}

// The first `count` ranges cost the least that reaches the next one.
proof fn plan_costs_least(ranges: [Range], count: Size, changed: Marks, size: Size, costs: Costs) {
  require is_cheapest_cover(ranges, changed, size, costs), count <= ranges.size

  spec gap_start = if count == 0 { 0 } else { ranges[count - 1].end }
  spec gap_end = if count == ranges.size { size } else { ranges[count].start }
  claim total_cost(ranges[..count], costs) == least_cost(changed, gap_end, costs)
  claim count == ranges.size or cost_to_reach(changed, gap_end, costs) == costs.per_copy

  decreases count

  if count > 0 {
    plan_costs_least(ranges, count - 1, changed, size, costs)
    stretching_is_best(ranges[count - 1], ranges[count - 1].start, changed, costs)
  }

  prove every b in 0..ranges.size, a in 0..b { ranges[a].end < ranges[b].start }
  crosses_a_gap(changed, gap_start, gap_end, costs)
}

proof fn crosses_a_gap(changed: Marks, start: Size, end: Size, costs: Costs) {
  require start <= end, changed.has_none(start, end)
  claim least_cost(changed, end, costs) == least_cost(changed, start, costs)
  claim cost_to_reach(changed, end, costs)
    == min(costs.per_copy, cost_to_reach(changed, start, costs) + (end - start) * costs.per_value)
  decreases end

  if start < end { crosses_a_gap(changed, start, end - 1, costs) }
}

// From a change at `first` to the end of a planned range, starting another copy never helps.
proof fn stretching_is_best(range: Range, first: Size, changed: Marks, costs: Costs) {
  require is_best_whole(range, changed, costs)
  require range.start <= first < range.end, changed.has(first)
  claim least_cost(changed, range.end, costs)
    == running_cost(changed, first, costs) + (range.end - first) * costs.per_value
  decreases range.end - first

  if first + 1 < range.end {
    spec next = next_change(changed, first + 1, range.end - 1)
    prove next == first + 1 or is_cheaper_joined(first + 1, next, costs)
    crosses_a_gap(changed, first + 1, next, costs)
    stretching_is_best(range, next, changed, costs)
  }
}

// The first change from `start` on, or `end` if there's none before that.
spec fn next_change(changed: Marks, start: Int, end: Int) -> Int {
  require start <= end
  claim start <= result <= end and changed.has_none(start, result)
  claim result == end or changed.has(result)
  decreases end - start

  if start == end or changed.has(start) { start } else { next_change(changed, start + 1, end) }
}

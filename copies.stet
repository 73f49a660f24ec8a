// Chooses the cheapest ranges to copy, given which indexes have changed.

part least_cost, same_plan

import ./marks { Marks }

// The indexes from `start` up to `end`, which is left out.
pub data Range { start: Size, end: Size } where start <= end

pub fn Range.size(self) -> Size {
  claim @start + result == @end

  @end - @start
}

pub type Cost = Int where it >= 0

// Copying a range of n values costs `per_copy + n * per_value`, in any unit.
pub data Costs { per_copy: Cost, per_value: Cost }

// Joining two ranges saves one copy, and pays for the unchanged values between them. So it's
// cheaper up to some size of gap, which this returns. Ranges that touch are always joined.
fn Costs.widest_gap(self) -> Int {
  claim every gap in 1..=Int.max_value() { (gap <= result) == (gap * @per_value < @per_copy) }

  if @per_copy == 0 { return 0 }
  if @per_value == 0 { return Int.max_value() }
  (@per_copy - 1) / @per_value
}

// Returns ranges that cover the changed indexes below `size`, in ascending order. What one join
// saves doesn't depend on any other, so deciding each gap by itself gives the cheapest plan.
internal fn plan(changed: Marks, size: Size, costs: Costs) -> List<Range> {
  claim is_cheapest_cover(result, changed, size, costs)
  claim result.is_empty() == changed.has_none(0, size)
  claim never panics

  widest_gap = costs.widest_gap()

  // The range that's being built. It's only empty until the first run.
  var ranges = List<Range>(), start: Size = 0, end: Size = 0
  changed.each_run((done, run_start, run_end) => {
    invariant start <= end <= size and (end == done or done > size)
    invariant changed.has_none(end, min(done, size))
    invariant is_cheapest_cover(ranges, changed, start, costs)
    invariant if start == end {
      end == 0
    } else {
      is_best_whole(Range { start, end }, changed, costs)
    }

    invariant every range in ranges { are_best_apart(range, Range { start, end }, costs) }

    if run_start >= size { return }
    prove if end < run_start {
      (run_start - end <= widest_gap) == is_cheaper_joined(end, run_start, costs)
    }

    proof if start < end and run_start - end <= widest_gap {
      joins_a_run(Range { start, end }, run_start, min(run_end, size), changed, costs)
    }

    if start >= end {
      start = run_start
    } else if run_start - end > widest_gap {
      ranges.push(Range { start, end })
      start = run_start
    }

    end = min(run_end, size)
  })

  if start < end { ranges.push(Range { start, end }) }
  ranges
}

// Copies a range into the same indexes of a mirror, as far as the mirror reaches.
internal fn copy_range<V: Owned + Copy>(values: [V], range: Range, edit mirror: [V]) {
  require range.end <= values.size
  claim every index, value in mirror {
    identical(
      value,
      if range.start <= index < range.end { values[index] } else { (old mirror)[index] },
    )
  }

  for index in range.start..min(range.end, mirror.size) { mirror[index] = values[index] }
}

// The claims above are written in terms of these definitions.

// The ranges are in order, cover every change, and can't be made cheaper by joining two of them, or
// by trimming or splitting one.
internal spec fn is_cheapest_cover(
  ranges: [Range],
  changed: Marks,
  size: Int,
  costs: Costs,
) -> Bool {
  covers_changes(ranges, changed, size)
    and (every range in ranges { range.end <= size and is_best_whole(range, changed, costs) })
    and every i in 1..ranges.size { are_best_apart(ranges[i - 1], ranges[i], costs) }
}

// No ranges that cover the changes cost less, whatever their order, and even if they overlap.
internal spec fn has_no_cheaper_cover(
  ranges: [Range],
  changed: Marks,
  size: Int,
  costs: Costs,
) -> Bool {
  every others: List<Range> {
    if covers_changes(others, changed, size) {
      total_cost(ranges, costs) <= total_cost(others, costs)
    }
  }
}

spec fn total_cost(ranges: [Range], costs: Costs) -> Int { ranges.sum(range => range.cost(costs)) }

spec fn Range.cost(self, costs: Costs) -> Int { costs.per_copy + (@end - @start) * costs.per_value }

spec fn covers_changes(ranges: [Range], changed: Marks, size: Int) -> Bool {
  every index in 0..size {
    if changed.has(index) { covers(ranges, index) }
  }
}

internal spec fn covers(ranges: [Range], index: Int) -> Bool {
  any range in ranges { range.start <= index < range.end }
}

spec fn are_best_apart(a: Range, b: Range, costs: Costs) -> Bool {
  a.end < b.start and not is_cheaper_joined(a.end, b.start, costs)
}

// The range starts and ends with a change, and no run of unchanged values in it is worth skipping.
spec fn is_best_whole(range: Range, changed: Marks, costs: Costs) -> Bool {
  range.start < range.end
    and changed.has(range.start)
    and changed.has(range.end - 1)
    and every gap_start in range.start..range.end {
      every gap_end in gap_start + 1..range.end {
        is_cheaper_joined(gap_start, gap_end, costs)
          or any index in gap_start..gap_end { changed.has(index) }
      }
    }
}

spec fn is_cheaper_joined(gap_start: Int, gap_end: Int, costs: Costs) -> Bool {
  (gap_end - gap_start) * costs.per_value < costs.per_copy
}

// A range that's best whole still is, once it takes in a run that touches it or is cheaper joined.
proof fn joins_a_run(range: Range, start: Size, end: Size, changed: Marks, costs: Costs) {
  require is_best_whole(range, changed, costs), range.end <= start < end
  require every index in start..end { changed.has(index) }
  require range.end == start or is_cheaper_joined(range.end, start, costs)
  claim is_best_whole(Range { start: range.start, end }, changed, costs)

  prove every gap_start in range.start..end, gap_end in gap_start + 1..end {
    is_cheaper_joined(gap_start, gap_end, costs)
      or any index in gap_start..gap_end { changed.has(index) }
  } by {
    if gap_end > start { prove changed.has(gap_end - 1) }
  }
}

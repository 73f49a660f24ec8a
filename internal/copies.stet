// Chooses the cheapest ranges to copy, given which indexes have changed.

import ./marks { Marks }

// The indexes from `start` up to `end`, which is left out.
pub data Range { start: Size, end: Size } where start <= end

pub fn Range.size(self) -> Size { @end - @start }

pub type Cost = Int where it >= 0

// Copying a range of n values costs `per_copy + n * per_value`, in any unit.
pub data Costs { per_copy: Cost, per_value: Cost }

// Joining two ranges saves one copy, and pays for the unchanged values between them.
fn Costs.favor_joining(self, gap: Size) -> Bool { i128(gap) * @per_value < @per_copy }

// Returns ranges that cover the changed indexes below `size`, in ascending order. What one join
// saves doesn't depend on any other, so deciding each gap by itself gives the cheapest plan.
pub fn plan(changed: Marks, size: Size, costs: Costs) -> List<Range> {
  var ranges = List<Range>(), start = changed.next(true, 0, size)
  while start < size {
    var end = changed.next(false, start, size), following = changed.next(true, end, size)
    while following < size and costs.favor_joining(following - end) {
      end = changed.next(false, following, size)
      following = changed.next(true, end, size)
    }

    ranges.push(Range { start, end })
    start = following
  }

  ranges
}

// Copies one range into the same indexes of a mirror, which grows if the range runs past its end.
pub fn copy_range<V: Owned + Copy>(values: [V], range: Range, edit mirror: List<V>) {
  if range.start > mirror.size { panic("the mirror has missed an earlier round of changes") }
  overlap_end = min(range.end, mirror.size)
  for index in range.start..overlap_end { mirror[index] = values[index] }
  mirror.extend(values[overlap_end..range.end])
}

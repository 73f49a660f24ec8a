// A set of indexes, one bit each. Unlike lib/bitset, it can pass over a run of members 64 at a
// time, which keeps a report cheap after a whole section has been edited.

pub type Marks { words: List<u64> }

pub fn Marks.new() -> Marks { Marks { words: [] } }

pub fn Marks.add(edit self, index: Size) {
  if index / 64 >= @words.size { @words.grow_to(index / 64 + 1, 0) }
  @words[index / 64] |= u64(1) << (index % 64)
}

pub fn Marks.add_range(edit self, start: Size, end: Size) {
  var at = start
  while at < end {
    @add(at)
    if at % 64 == 0 and at + 64 <= end {
      @words[at / 64] = u64.max_value()
      at += 64
    } else {
      at += 1
    }
  }
}

pub fn Marks.clear(edit self) { @words.clear() }

// The first index from `start` that's marked, or unmarked, as asked. It gives up at `end`.
pub fn Marks.next(self, is_marked: Bool, start: Size, end: Size) -> Size {
  require start <= end

  var at = start
  while at < end and at / 64 < @words.size {
    word = @words[at / 64]
    wanted = (if is_marked { word } else { ~word }) >> (at % 64)
    if wanted != 0 { return min(at + wanted.trailing_zeros(), end) }
    at = min(at / 64 * 64 + 64, end)
  }

  // Nothing past the last word is marked.
  if is_marked { end } else { at }
}

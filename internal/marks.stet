// A set of indexes, one bit each. Unlike lib/bitset, it can pass over a run of members 64 at a
// time, which keeps a report cheap after a whole section has been edited.

pub type Marks { words: List<u64> }

pub spec fn Marks.has(self, index: Int) -> Bool {
  0 <= index and index / 64 < @words.size and has_bit(@words[index / 64], index % 64)
}

spec fn has_bit(word: u64, bit: Int) -> Bool { 0 <= bit < 64 and ((word >> bit) & 1) == 1 }

pub fn Marks.new() -> Marks {
  claim every index: Size { not result.has(index) }

  Marks { words: [] }
}

pub fn Marks.add(edit self, index: Size) {
  claim every other: Size { @has(other) == (other == index or (old self).has(other)) }

  if index / 64 >= @words.size { @words.grow_to(index / 64 + 1, 0) }
  @words[index / 64] |= u64(1) << (index % 64)
}

pub fn Marks.add_range(edit self, start: Size, end: Size) {
  claim every index: Size {
    @has(index) == (start <= index < end or (old self).has(index))
  }

  var at = start
  while at < end {
    invariant every index: Size {
      @has(index) == (start <= index < at or (old self).has(index))
    }

    @add(at)
    if at % 64 == 0 and at + 64 <= end {
      @words[at / 64] = u64.max_value()
      at += 64
    } else {
      at += 1
    }
  }
}

pub fn Marks.clear(edit self) {
  claim every index: Size { not @has(index) }

  @words.clear()
}

// The first index from `start` that's marked, or unmarked, as asked. It gives up at `end`.
pub fn Marks.next(self, is_marked: Bool, start: Size, end: Size) -> Size {
  require start <= end
  claim start <= result <= end
  claim result == end or @has(result) == is_marked
  claim every index in start..result { @has(index) != is_marked }

  var at = start
  while at < end and at / 64 < @words.size {
    invariant every index in start..at { @has(index) != is_marked }

    word = @words[at / 64]
    wanted = (if is_marked { word } else { ~word }) >> (at % 64)
    if wanted != 0 { return min(at + wanted.trailing_zeros(), end) }
    at = min(at / 64 * 64 + 64, end)
  }

  // Nothing past the last word is marked.
  if is_marked { end } else { at }
}

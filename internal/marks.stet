// A set of indexes, one bit each. Unlike lib/bitset, it can list its runs of members, and clear
// itself, without reading the words that have none.

pub type Marks {
  words: List<u64>,

  // A bit for each word, which is set if the word isn't 0.
  summary: List<u64>,
}
  claim @summary.size == @words.size.ceil_div(64)
  claim every at in 0..@summary.size * 64 {
    has_bit(@summary[at / 64], at % 64) == (at < @words.size and @words[at] != 0)
  }

pub spec fn Marks.has(self, index: Int) -> Bool {
  0 <= index and index / 64 < @words.size and has_bit(@words[index / 64], index % 64)
}

spec fn has_bit(word: u64, bit: Int) -> Bool { 0 <= bit < 64 and ((word >> bit) & 1) == 1 }

pub fn Marks.new() -> Marks {
  claim every index: Size { not result.has(index) }

  Marks { words: [], summary: [] }
}

pub inline fn Marks.add(edit self, index: Size) {
  claim every other: Size { @has(other) == (other == index or (old self).has(other)) }

  at = index / 64
  if at >= @words.size { @grow_to(at + 1) }
  @words[at] |= u64(1) << (index % 64)
  @summary[at / 64] |= u64(1) << (at % 64)
}

pub inline fn Marks.add_range(edit self, start: Size, end: Size) {
  claim every index: Size {
    @has(index) == (start <= index < end or (old self).has(index))
  }

  if start >= end { return }
  word_count = end.ceil_div(64)
  if word_count > @words.size { @grow_to(word_count) }
  set_bits(edit @words, start, end - 1)
  set_bits(edit @summary, start / 64, word_count - 1)
}

fn Marks.grow_to(edit self, word_count: Size) {
  @words.grow_to(word_count, 0)
  @summary.grow_to(word_count.ceil_div(64), 0)
}

inline fn set_bits(edit words: [u64], first: Size, last: Size) {
  from_first = u64.max_value() <<% (first % 64)
  up_to_last = u64.max_value() >> (63 - last % 64)
  if first / 64 == last / 64 {
    words[first / 64] |= from_first & up_to_last
  } else {
    words[first / 64] |= from_first
    words[first / 64 + 1..last / 64].fill(u64.max_value())
    words[last / 64] |= up_to_last
  }
}

pub fn Marks.clear(edit self) {
  claim every index: Size { not @has(index) }

  for group, edit used in @summary {
    while used != 0 {
      decreases used

      @words[group * 64 + used.trailing_zeros()] = 0
      used &= used - 1
    }
  }
}

// Calls `visit(start, end)` for each run of marked indexes, in ascending order. A run that crosses
// from one word to the next comes in pieces, which touch.
pub inline fn Marks.each_run(self, visit: fn(Size, Size)) {
  for group, all_used in @summary {
    var used = all_used
    while used != 0 {
      decreases used

      at = group * 64 + used.trailing_zeros()
      used &= used - 1

      word = @words[at]
      var firsts = word & ~(word <<% 1), lasts = word & ~(word >> 1)
      while firsts != 0 {
        decreases firsts

        visit(at * 64 + firsts.trailing_zeros(), at * 64 + lasts.trailing_zeros() + 1)
        firsts &= firsts - 1
        lasts &= lasts - 1
      }
    }
  }
}

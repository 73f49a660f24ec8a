// A set of indexes, one bit each. Unlike lib/bitset, it can list its runs of members, and clear
// itself, without reading the words that have none.

internal type Marks {
  words: List<u64>,

  // A bit for each word, which is set if the word isn't 0.
  summary: List<u64>,
} where summary.size == words.size.ceil_div(64)
  claim every at in 0..@summary.size * 64 {
    has_bit(@summary[at / 64], at % 64) == (at < @words.size and @words[at] != 0)
  }

internal spec fn Marks.has(self, index: Int) -> Bool {
  0 <= index and index / 64 < @words.size and has_bit(@words[index / 64], index % 64)
}

spec fn has_bit(word: u64, bit: Int) -> Bool { 0 <= bit < 64 and ((word >> bit) & 1) == 1 }

internal fn Marks.new() -> Marks {
  claim every index: Size { not result.has(index) }

  Marks { words: [], summary: [] }
}

internal inline fn Marks.add(edit self, index: Size) {
  claim every other: Size { @has(other) == (other == index or (old self).has(other)) }

  at = index / 64
  if at >= @words.size { @grow_to(at + 1) }
  @words[at] |= u64(1) << (index % 64)
  @summary[at / 64] |= u64(1) << (at % 64)
}

internal inline fn Marks.add_range(edit self, start: Size, end: Size) {
  claim every index: Size {
    @has(index) == (start <= index < end or (old self).has(index))
  }

  if start >= end { return }
  word_count = end.ceil_div(64)
  if word_count > @words.size { @grow_to(word_count) }
  set_bits(edit @words, start, end - 1)
  set_bits(edit @summary, start / 64, word_count - 1)
}

internal fn Marks.add_all(edit self, other: Marks) {
  claim every index: Size { @has(index) == (other.has(index) or (old self).has(index)) }

  @add_words(other, other.used_words())
}

// The same, for a caller that adds one set to many, and so only needs to find its words once.
internal fn Marks.add_words(edit self, other: Marks, used_words: [Size]) {
  proved require other.uses_just(used_words)
  claim every index: Size { @has(index) == (other.has(index) or (old self).has(index)) }

  if other.words.size > @words.size { @grow_to(other.words.size) }
  spec grown = @words
  for done, at in used_words {
    invariant every i, word in @words {
      word == if used_words[..done].has(i) { grown[i] | other.words[i] } else { grown[i] }
    }

    @words[at] |= other.words[at]
    @summary[at / 64] |= u64(1) << (at % 64)
  }
}

// The positions of the words that aren't 0.
internal fn Marks.used_words(self) -> List<Size> {
  claim @uses_just(result)

  var found = List<Size>()
  for group, all_used in @summary {
    invariant @uses_just_below(found, group * 64)

    var used = all_used
    spec var words_done = 0
    while used != 0 {
      decreases used
      invariant 0 <= words_done <= 64 and is_rest(used, all_used, words_done)
      invariant @uses_just_below(found, group * 64 + words_done)

      proof takes_lowest_bit(used)
      at = group * 64 + used.trailing_zeros()
      prove has_bit(@summary[at / 64], at % 64) and at < @words.size
      prove every empty in group * 64 + words_done..at { @words[empty] == 0 }
      spec words_done = used.trailing_zeros() + 1
      found.push(at)
      used &= used - 1
    }
  }

  found
}

fn Marks.grow_to(edit self, word_count: Size) {
  claim @words.size >= word_count
  claim every index: Size { @has(index) == (old self).has(index) }

  @words.grow_to(word_count, 0)
  @summary.grow_to(word_count.ceil_div(64), 0)
}

inline fn set_bits(edit words: [u64], first: Size, last: Size) {
  proved require first <= last and last / 64 < words.size
  claim every at, word in words {
    every bit in 0..64 {
      has_bit(word, bit) == (first <= at * 64 + bit <= last or has_bit((old words)[at], bit))
    }
  }

  claim every at, word in words {
    (word != 0) == (first / 64 <= at <= last / 64 or (old words)[at] != 0)
  }

  from_first = u64.max_value() <<% (first % 64)
  up_to_last = u64.max_value() >> (63 - last % 64)
  if first / 64 == last / 64 {
    words[first / 64] |= from_first & up_to_last
  } else {
    words[first / 64] |= from_first
    words[first / 64 + 1..last / 64].fill(u64.max_value())
    words[last / 64] |= up_to_last
  }
}

internal fn Marks.clear(edit self) {
  claim every index: Size { not @has(index) }

  for group, edit used in @summary {
    while used != 0 {
      decreases used

      @words[group * 64 + used.trailing_zeros()] = 0
      used &= used - 1
    }
  }
}

// Calls `visit(done, start, end)` for each run of marked indexes, in ascending order. A run that
// crosses from one word to the next comes in pieces, which touch. `done` is where the last run
// ended, or 0, so that an invariant in the closure can say how far the walk has got.
internal inline fn Marks.each_run(self, visit: fn(Int, Size, Size)) {
  var done = 0
  for group, all_used in @summary {
    invariant 0 <= done <= group * 4096 and @has_none(done, group * 4096)

    var used = all_used
    spec var words_done = 0
    while used != 0 {
      decreases used
      invariant 0 <= words_done <= 64 and is_rest(used, all_used, words_done)
      invariant 0 <= done <= (group * 64 + words_done) * 64
      invariant @has_none(done, (group * 64 + words_done) * 64)

      proof takes_lowest_bit(used)
      at = group * 64 + used.trailing_zeros()
      prove has_bit(@summary[at / 64], at % 64) and at < @words.size
      prove every empty in group * 64 + words_done..at { @words[empty] == 0 }
      prove @has_none(done, at * 64)
      spec words_done = used.trailing_zeros() + 1
      used &= used - 1

      word = @words[at]
      var firsts = word & ~(word <<% 1), lasts = word & ~(word >> 1)
      spec var bits_done = 0
      spec var rest = word
      while firsts != 0 {
        decreases firsts
        invariant 0 <= bits_done <= 64 and is_rest(rest, word, bits_done)
        invariant firsts == firsts_of(rest) and lasts == lasts_of(rest)
        invariant 0 <= done <= at * 64 + bits_done and @has_none(done, at * 64 + bits_done)

        proof takes_lowest_run(rest)
        start = at * 64 + firsts.trailing_zeros()
        end = at * 64 + lasts.trailing_zeros() + 1

        // Each call gets only marked indexes, and none is skipped.
        prove @is_next_run(done, start, end)
        visit(done, start, end)

        spec bits_done = lasts.trailing_zeros() + 1
        spec rest = without_lowest_run(rest)
        done = end
        firsts &= firsts - 1
        lasts &= lasts - 1
      }

      prove rest == 0
    }
  }

  // Nothing is marked past the last run.
  prove every index: Size { index < done or not @has(index) }
}

// The proofs above are written in terms of these definitions.

internal spec fn Marks.uses_just(self, used_words: [Size]) -> Bool {
  @uses_just_below(used_words, @words.size)
}

spec fn Marks.uses_just_below(self, used_words: [Size], end: Int) -> Bool {
  (every at in used_words { at < @words.size and @words[at] != 0 })
    and every at, word in @words { at >= end or word == 0 or used_words.has(at) }
}

internal spec fn Marks.has_none(self, start: Int, end: Int) -> Bool {
  every index in start..end { not @has(index) }
}

internal spec fn Marks.is_next_run(self, after: Int, start: Int, end: Int) -> Bool {
  after <= start < end and @has_none(after, start) and every index in start..end { @has(index) }
}

// `rest` is the word without its first `done` bits.
spec fn is_rest(rest: u64, word: u64, done: Int) -> Bool {
  every bit in 0..64 { has_bit(rest, bit) == (bit >= done and has_bit(word, bit)) }
}

// The first bit of each run, and the last.
spec fn firsts_of(word: u64) -> u64 { word & ~(word <<% 1) }
spec fn lasts_of(word: u64) -> u64 { word & ~(word >> 1) }
spec fn without_lowest_run(word: u64) -> u64 { word & ((word | (word -% 1)) +% 1) }

proof fn takes_lowest_bit(word: u64) {
  require word != 0

  spec lowest = word.trailing_zeros()
  claim lowest < 64 and has_bit(word, lowest)
  claim every bit in 0..64 {
    if bit < lowest { not has_bit(word, bit) }
  }

  claim is_rest(word & (word -% 1), word, lowest + 1)
}

// The lowest of the firsts and of the lasts belong to one run, and dropping both drops that run.
proof fn takes_lowest_run(word: u64) {
  require word != 0

  spec first = firsts_of(word).trailing_zeros()
  spec last = lasts_of(word).trailing_zeros()
  spec rest = without_lowest_run(word)
  claim first <= last < 64
  claim every bit in 0..64 {
    if bit < first { not has_bit(word, bit) }
  }

  claim every bit in 0..64 {
    if first <= bit <= last { has_bit(word, bit) }
  }

  claim is_rest(rest, word, last + 1)
  claim firsts_of(rest) == firsts_of(word) & (firsts_of(word) -% 1)
  claim lasts_of(rest) == lasts_of(word) & (lasts_of(word) -% 1)
}

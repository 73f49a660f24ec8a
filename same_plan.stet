// The proof that a plan depends only on which indexes have changed, so that a look and a take
// agree.

part of copies

// The same changes have the same plan, however they came to be marked.
internal proof fn plans_agree(
  a: [Range],
  a_changed: Marks,
  b: [Range],
  b_changed: Marks,
  size: Int,
  costs: Costs,
) {
  require is_cheapest_cover(a, a_changed, size, costs), is_cheapest_cover(b, b_changed, size, costs)
  require every index in 0..size { a_changed.has(index) == b_changed.has(index) }
  claim a == b

  first_ranges_agree(a, a_changed, b, b_changed, min(a.size, b.size), size, costs)
  if b.size < a.size {
    holds_next_range(a, a_changed, b, b_changed, b.size, size, costs)
  }

  if a.size < b.size {
    holds_next_range(b, b_changed, a, a_changed, a.size, size, costs)
  }
}

proof fn first_ranges_agree(
  a: [Range],
  a_changed: Marks,
  b: [Range],
  b_changed: Marks,
  count: Int,
  size: Int,
  costs: Costs,
) {
  require is_cheapest_cover(a, a_changed, size, costs), is_cheapest_cover(b, b_changed, size, costs)
  require every index in 0..size { a_changed.has(index) == b_changed.has(index) }
  require 0 <= count <= a.size, count <= b.size
  claim every i in 0..count { a[i] == b[i] }
  decreases count

  if count > 0 {
    first_ranges_agree(a, a_changed, b, b_changed, count - 1, size, costs)
    holds_next_range(a, a_changed, b, b_changed, count - 1, size, costs)
    holds_next_range(b, b_changed, a, a_changed, count - 1, size, costs)
  }
}

// Where two plans agree so far, the second's next range starts no later than the first's, and
// ends no sooner if they start together.
proof fn holds_next_range(
  a: [Range],
  a_changed: Marks,
  b: [Range],
  b_changed: Marks,
  at: Int,
  size: Int,
  costs: Costs,
) {
  require is_cheapest_cover(a, a_changed, size, costs), is_cheapest_cover(b, b_changed, size, costs)
  require every index in 0..size { a_changed.has(index) == b_changed.has(index) }
  require 0 <= at < a.size, at <= b.size, every i in 0..at { a[i] == b[i] }
  claim at < b.size and b[at].start <= a[at].start
  claim if b[at].start == a[at].start { a[at].end <= b[at].end }

  prove every j in 0..a.size, i in 0..j { a[i].end < a[j].start }
  prove every j in 0..b.size, i in 0..j { b[i].end < b[j].start }
  prove covers(b, a[at].start) and covers(b, a[at].end - 1)

  if b[at].start == a[at].start and b[at].end < a[at].end {
    prove at + 1 < b.size and b[at + 1].start < a[at].end
    prove b_changed.has_none(b[at].end, b[at + 1].start)
  }
}

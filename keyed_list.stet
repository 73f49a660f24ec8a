// A list whose values can also be found by key. It knows nothing about sections.

internal type KeyedList<K: Key + Owned, V: Owned> {
  internal readonly values: List<V>,

  // A Set has room for fewer than 2^32 keys, so any position or index fits in a u32.
  keys: Set<K>,

  // For each position in `keys`, the index of that key's value. Every move writes somewhere in
  // here, so it's kept apart from the keys, where far more of it stays in the cache.
  indexes: List<u32>,

  // For each value, the position of its key. With this, a value can move without its key being
  // hashed, and no key is stored twice.
  owners: List<u32>,
}
  claim @is_linked()

internal fn KeyedList.new() -> KeyedList<K, V> {
  claim result.values.is_empty() and every key: K { result.place(key) == nowhere }

  KeyedList { values: [], keys: Set(), indexes: [], owners: [] }
}

internal fn KeyedList.index_of(self, key: K) -> Size? {
  claim if result is some(index) { index < @values.size }
  claim (result else nowhere) == @place(key) and @place(key) < @values.size
  claim if result is some(index) {
    every other: K { (@place(other) == index) == (other == key) }
  }

  index = @indexes[try @keys.position(key)]

  // A function that lends a value has its guards in its caller's program, whose check can't use
  // this type's claim. With the test here, `edit_at` needs none.
  if index >= @values.size { never }
  index
}

internal fn KeyedList.key_at(self, index: Int) -> read K {
  require 0 <= index < @values.size
  claim @place(result) == index

  @keys.key_at(@owners[index])
}

// `must not panic` won't use claims to prove an index in a function that takes its caller's
// closure, but it will to prove this call's requirement.
internal fn KeyedList.value_at(self, index: Size) -> read V {
  proved require index < @values.size

  @values[index]
}

// Adds a value at the end. If its key is already in the list, it returns false and changes nothing.
internal fn KeyedList.push(edit self, take key: K, take value: V) -> Bool {
  claim result == ((old self).place(old key) == nowhere)
  claim identical(@values, if result { old @values + [old value] } else { old @values })
  claim result or @is_same_as(old self)

  claim every other: K {
    @place(other)
      == if result and other == old key { old @values.size } else { (old self).place(other) }
  }

  if not @keys.put(key) { return false }
  index = u32(@values.size)
  @indexes.push(index)
  @owners.push(index)
  @values.push(value)
  true
}

// Rotates the values at `index` and just before each of `bounds`, so that the first goes last. The
// bounds are in ascending order, and past `index`.
internal simd fn KeyedList.rotate_up(edit self, index: Size, bounds: [u32]) {
  proved require is_ascending(bounds)
    and index < bounds[0]
    and bounds[bounds.size - 1] <= @values.size
  claim @values.size == old @values.size
  claim every key: K { identical(@value(key), (old self).value(key)) }
  claim every key: K {
    was = (old self).place(key)
    if was == index {
      @place(key) == bounds[bounds.size - 1] - 1
    } else {
      (@place(key) == was or any bound in bounds { was == bound - 1 })
        and every i, bound in bounds {
          if was == bound - 1 {
            @place(key) == if i == 0 { index } else { bounds[i - 1] - 1 }
          }
        }
    }
  }

  edit values = @values[..]
  edit owners = @owners[..values.size]
  edit indexes = @indexes[..values.size]
  prefetch(values, owners, index)

  landing = Int(bounds[bounds.size - 1]) - 1
  var owner = owners[landing]
  prefetch(values, owners, landing - lookahead)
  for done, bound in reverse bounds[..bounds.size - 1] {
    invariant owner == (old @owners)[bounds[done] - 1]
    invariant every i in done + 1..bounds.size {
      indexes[(old @owners)[bounds[i] - 1]] == bounds[i - 1] - 1
    }

    invariant every other, was in old @indexes {
      indexes[other] == was or any i in done + 1..bounds.size { was == bounds[i] - 1 }
    }

    invariant every at in 0..bounds[done] - 1 { owners[at] == (old @owners)[at] }

    edge = Int(bound) - 1
    prefetch(values, owners, edge - lookahead)
    owner = put_down(edit values, edit owners, edit indexes, landing, owner, edge)
  }

  if index + 1 != bounds[0] {
    owner = put_down(edit values, edit owners, edit indexes, landing, owner, index)
  }

  owners[landing] = owner
  indexes[owner] = u32(landing)
}

// Rotates the values at each of `bounds` and at `index`, so that the last goes first. The bounds
// are in ascending order, and none is past `index`.
internal simd fn KeyedList.rotate_down(edit self, index: Size, bounds: [u32]) {
  proved require is_ascending(bounds) and bounds[bounds.size - 1] <= index < @values.size
  claim @values.size == old @values.size
  claim every key: K { identical(@value(key), (old self).value(key)) }
  claim every key: K {
    was = (old self).place(key)
    if was == index {
      @place(key) == bounds[0]
    } else {
      (@place(key) == was or any bound in bounds { was == bound }) and every i, bound in bounds {
        if was == bound {
          @place(key) == if i + 1 == bounds.size { index } else { bounds[i + 1] }
        }
      }
    }
  }

  edit values = @values[..]
  edit owners = @owners[..values.size]
  edit indexes = @indexes[..values.size]
  prefetch(values, owners, index)

  landing = Int(bounds[0])
  var owner = owners[landing]
  prefetch(values, owners, landing + lookahead)
  for done, edge in bounds[1..] {
    invariant owner == (old @owners)[bounds[done]]
    invariant every i in 0..done { indexes[(old @owners)[bounds[i]]] == bounds[i + 1] }
    invariant every other, was in old @indexes {
      indexes[other] == was or any i in 0..done { was == bounds[i] }
    }

    invariant every at in bounds[done] + 1..owners.size { owners[at] == (old @owners)[at] }

    prefetch(values, owners, Int(edge) + lookahead)
    owner = put_down(edit values, edit owners, edit indexes, landing, owner, edge)
  }

  if index != bounds[bounds.size - 1] {
    owner = put_down(edit values, edit owners, edit indexes, landing, owner, index)
  }

  owners[landing] = owner
  indexes[owner] = u32(landing)
}

// One step of a rotation. The value in hand, which is `owner`'s, goes to `at`, and the one there is
// picked up in its place. This returns that one's owner.
//
// The hand is the index where the rotation ends. Swapping each place with the one before would be
// simpler, but takes twice as long, since each swap then waits for what the last one wrote.
inline fn put_down<V: Owned>(
  edit values: [V],
  edit owners: [u32],
  edit indexes: [u32],
  hand: Int,
  owner: u32,
  at: Int,
) -> u32 {
  values.swap(hand, at)
  indexes[owner] = u32(at)
  replace(edit owners[at], owner)
}

// In a run of inserts or of removals, each section's edge creeps the same way. That's more streams
// than the processor can follow, so a rotation asks for what will be needed this many edits later.
const lookahead = 2

inline fn prefetch<V: Owned>(values: [V], owners: [u32], index: Int) {
  values.prefetch(index)
  owners.prefetch(index)
}

// Moves the entry at `sources[i]` to `start + i`, for each i. The sources are those same indexes,
// in any order.
internal fn KeyedList.rearrange(edit self, start: Size, sources: [u32]) {
  spec end = start + sources.size
  proved require end <= @values.size and is_ordering_of(sources, start)
  claim @values.size == old @values.size
  claim every key: K { identical(@value(key), (old self).value(key)) }
  claim every key: K {
    was = (old self).place(key)
    if start <= was < end {
      start <= @place(key) < end and sources[@place(key) - start] == was
    } else {
      @place(key) == was
    }
  }

  arrivals = sources.map(source => @owners[source])
  for done, owner in arrivals {
    invariant every i in 0..done { @owners[start + i] == arrivals[i] }
    invariant every other, was in old @indexes {
      identical(@values[@indexes[other]], (old @values)[was])
        and if start <= was < end { start <= @indexes[other] < end } else { @indexes[other] == was }
    }

    (from, to) = (Int(@indexes[owner]), start + done)
    if from == to { continue }
    @values.swap(from, to)
    @owners.swap(from, to)
    @indexes[@owners[from]] = u32(from)
    @indexes[owner] = u32(to)
  }
}

// Swaps the `count` entries from `low` on with those from `high` on.
internal fn KeyedList.swap_ranges(edit self, low: Size, high: Size, count: Size) {
  proved require low + count <= high and high + count <= @values.size
  claim @values.size == old @values.size
  claim every key: K { identical(@value(key), (old self).value(key)) }
  claim every key: K {
    @place(key) == swapped((old self).place(key), low, high, count)
  }

  for offset in 0..count {
    invariant every owner, was in old @indexes {
      @indexes[owner] == swapped(was, low, high, offset)
        and identical(@values[@indexes[owner]], (old @values)[was])
    }

    (a, b) = (low + offset, high + offset)
    @values.swap(a, b)
    @owners.swap(a, b)
    @indexes[@owners[a]] = u32(a)
    @indexes[@owners[b]] = u32(b)
  }
}

// Moves the entries from `middle` up to `end` ahead of those from `start` up to `middle`. Both
// groups keep their order.
internal fn KeyedList.bring_forward(edit self, start: Size, middle: Size, end: Size) {
  proved require start <= middle <= end <= @values.size
  claim @values.size == old @values.size
  claim every key: K { identical(@value(key), (old self).value(key)) }
  claim every key: K {
    was = (old self).place(key)
    @place(key)
      == if start <= was < middle {
        was + (end - middle)
      } else if middle <= was < end {
        was - (middle - start)
      } else {
        was
      }
  }

  if middle == start or middle == end { return }
  sources = List.filled_by(end - start, offset => {
    u32(if middle + offset < end { middle + offset } else { start + middle + offset - end })
  })

  @rearrange(start, sources)
}

// Removes the last value, whose key this has to be.
internal fn KeyedList.pop(edit self, key: K) -> V {
  proved require @values.size > 0 and @place(key) == @values.size - 1
  claim identical(old @values, @values + [result])
  claim every other: K {
    @place(other) == if other == key { nowhere } else { (old self).place(other) }
  }

  owner = @owners.remove(@owners.size - 1)
  @keys.swap_remove(key)

  // The set has moved its last key into the gap.
  @indexes.swap_remove(owner)
  if owner < @indexes.size { @owners[@indexes[owner]] = owner }
  @values.remove(@values.size - 1)
}

internal fn KeyedList.edit_at(edit self, index: Size) -> edit V { @values[index] }

internal fn KeyedList.edit_range(edit self, start: Size, end: Size) -> edit [V] {
  @values[start..end]
}

// The claims above are written in terms of these definitions.

// Each key leads to an index of its own, which leads back to it.
spec fn KeyedList.is_linked(self) -> Bool {
  opaque

  @owners.size == @values.size
    and @indexes.size == @values.size
    and @keys.size == @values.size
    and (every index, owner in @owners { owner < @indexes.size and @indexes[owner] == index })
    and every owner in 0..@indexes.size {
      @indexes[owner] < @owners.size and @owners[@indexes[owner]] == owner
    }
}

// The lists are identical, except perhaps for the layout of the keys' hash table, which no code can
// see. `Set.put` doesn't promise to keep that, even when it adds nothing.
internal spec fn KeyedList.is_same_as(self, other: KeyedList<K, V>) -> Bool {
  identical(@values, other.values)
    and @indexes == other.indexes
    and @owners == other.owners
    and @keys.size == other.keys.size
    and every owner in 0..@keys.size { identical(@keys.key_at(owner), other.keys.key_at(owner)) }
}

// Where `swap_ranges` takes the entry at an index.
internal spec fn swapped(index: Int, low: Int, high: Int, count: Int) -> Int {
  if low <= index < low + count {
    index + (high - low)
  } else if high <= index < high + count {
    index - (high - low)
  } else {
    index
  }
}

spec fn is_ascending(bounds: [u32]) -> Bool {
  not bounds.is_empty() and every b in 0..bounds.size {
    every a in 0..b { bounds[a] < bounds[b] }
  }
}

// Each index from `start` up to `start + sources.size` is in `sources` once.
internal spec fn is_ordering_of(sources: [u32], start: Int) -> Bool {
  every b, source in sources {
    start <= source < start + sources.size and every a in 0..b { sources[a] != source }
  }
}

internal const nowhere = -1

// The index of a key's value, or `nowhere`.
internal spec fn KeyedList.place(self, key: K) -> Int {
  opaque

  claim result >= nowhere
  claim if @is_linked() { result < @values.size }

  if @keys.position(key) is some(owner) and @indexes.get(owner) is some(index) {
    index
  } else {
    nowhere
  }
}

internal spec fn KeyedList.value(self, key: K) -> V? { @values.get(@place(key)) }

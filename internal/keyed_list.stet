// A list whose values can also be found by key, and which marks each index that it writes to. It
// knows nothing about sections.

import ./marks { Marks }

pub type KeyedList<K: Key + Owned, V: Owned> {
  pub readonly values: List<V>,

  // The index of each key's value.
  indexes: Map<K, Size>,

  // For each value, the position of its key in `indexes`. With this, a value can move without its
  // key being hashed, and no key is stored twice.
  owners: List<Size>,

  // A pop may leave a mark past the end, which means nothing.
  pub readonly changed: Marks,
}
  claim @is_linked()

pub fn KeyedList.new() -> KeyedList<K, V> {
  claim result.values.is_empty() and every key: K { result.place(key) == nowhere }

  KeyedList { values: [], indexes: Map(), owners: [], changed: Marks.new() }
}

pub fn KeyedList.index_of(self, key: read K) -> Size? {
  claim (result else nowhere) == @place(key) and @place(key) < @values.size
  claim if result is some(index) {
    every other: K { (@place(other) == index) == (other == key) }
  }

  @indexes.get(key)
}

pub fn KeyedList.key_at(self, index: Int) -> read K {
  claim @place(result) == index

  @indexes.key_at(@owners[index])
}

// Adds a key that isn't in the list yet.
pub fn KeyedList.push(edit self, take key: K, take value: V) {
  proved require @place(key) == nowhere
  claim identical(@values, old @values + [old value])
  claim every other: K {
    @place(other) == if other == old key { old @values.size } else { (old self).place(other) }
  }

  claim @has_marked_changes(old self)

  index = @values.size
  @indexes.put(key, index)
  @owners.push(index)
  @values.push(value)
  @changed.add(index)
}

pub fn KeyedList.swap(edit self, a: Size, b: Size) {
  require a < @values.size, b < @values.size
  claim @values.size == old @values.size
  claim every key: K {
    was = (old self).place(key)
    @place(key) == if was == a { b } else if was == b { a } else { was }
  }

  claim every key: K { identical(@value(key), (old self).value(key)) }
  claim @has_marked_changes(old self)

  if a == b { return }
  @values.swap(a, b)
  @owners.swap(a, b)
  @indexes.value_at(@owners[a]) = a
  @indexes.value_at(@owners[b]) = b
  @changed.add(a)
  @changed.add(b)
}

// Removes the last value, whose key this has to be.
pub fn KeyedList.pop(edit self, key: read K) -> V {
  proved require @values.size > 0 and @place(key) == @values.size - 1
  claim identical(old @values, @values + [result])
  claim every other: K {
    @place(other) == if other == key { nowhere } else { (old self).place(other) }
  }

  claim @has_marked_changes(old self)

  owner = @owners.remove(@owners.size - 1)
  @indexes.swap_remove(key)

  // The map has moved its last key into the gap.
  if owner < @indexes.size { @owners[@indexes.value_at(owner)] = owner }
  @values.remove(@values.size - 1)
}

pub fn KeyedList.edit_at(edit self, index: Size) -> edit V {
  @changed.add(index)
  @values[index]
}

pub fn KeyedList.edit_range(edit self, start: Size, end: Size) -> edit [V] {
  @changed.add_range(start, end)
  @values[start..end]
}

pub fn KeyedList.clear_changes(edit self) {
  claim every index: Size { not @changed.has(index) }
  claim identical(@values, old @values) and every key: K { @place(key) == (old self).place(key) }

  @changed.clear()
}

// The claims above are written in terms of these definitions.

// Each key leads to an index of its own, which leads back to it.
spec fn KeyedList.is_linked(self) -> Bool {
  opaque

  @owners.size == @values.size
    and @indexes.size == @values.size
    and (every index, owner in @owners {
      owner < @indexes.size and @indexes.value_at(owner) == index
    })
    and every owner in 0..@indexes.size {
      @indexes.value_at(owner) < @owners.size and @owners[@indexes.value_at(owner)] == owner
    }
}

pub const nowhere = -1

// The index of a key's value, or `nowhere`.
pub spec fn KeyedList.place(self, key: K) -> Int {
  opaque

  claim result >= nowhere
  claim if @is_linked() { result < @values.size }

  @indexes.get(key) else nowhere
}

pub spec fn KeyedList.value(self, key: K) -> V? { @values.get(@place(key)) }

// An index is only unmarked if it was in `before` too, and had the same value there.
pub spec fn KeyedList.has_marked_changes(self, before: KeyedList<K, V>) -> Bool {
  every index in 0..@values.size {
    if not @changed.has(index) {
      index < before.values.size
        and not before.changed.has(index)
        and identical(@values[index], before.values[index])
    }
  }
}

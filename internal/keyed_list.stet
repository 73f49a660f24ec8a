// A list whose values can also be found by key, and which marks each index that it writes to. It
// knows nothing about sections.

import ./marks { Marks }

pub type KeyedList<K: Key + Owned, V: Owned> {
  pub readonly values: List<V>,

  // The index of each key's value.
  indexes: Map<K, Size>,

  // For each value, the position of its key in `indexes`. With this, a value can move without its
  // key being hashed, and no key is stored twice.
  owners: List<Size>,

  // A pop may leave a mark past the end, which means nothing.
  pub readonly changed: Marks,
}
  claim @owners.size == @values.size and @indexes.size == @values.size
  claim every index, owner in @owners {
    owner < @indexes.size and @indexes.value_at(owner) == index
  }
  claim every owner in 0..@indexes.size {
    @indexes.value_at(owner) < @owners.size and @owners[@indexes.value_at(owner)] == owner
  }

pub fn KeyedList.new() -> KeyedList<K, V> {
  claim result.values.is_empty()

  KeyedList { values: [], indexes: Map(), owners: [], changed: Marks.new() }
}

pub fn KeyedList.index_of(self, key: read K) -> Size? {
  claim if result is some(index) { index < @values.size and @key(index) == key }
  claim every index in 0..@values.size {
    if @key(index) == key { result == index }
  }

  @indexes.get(key)
}

pub fn KeyedList.key_at(self, index: Int) -> read K { @indexes.key_at(@owners[index]) }

// Adds a key that isn't in the list yet.
pub fn KeyedList.push(edit self, take key: K, take value: V) {
  proved require @index_of(key) is none
  claim identical(@values, old @values + [old value]) and @key(old @values.size) == old key
  claim every index in 0..old @values.size { @key(index) == (old self).key(index) }
  claim every index: Size {
    @changed.has(index) == (index == old @values.size or (old @changed).has(index))
  }

  index = @values.size
  @indexes.put(key, index)
  @owners.push(index)
  @values.push(value)
  @changed.add(index)
}

pub fn KeyedList.swap(edit self, a: Size, b: Size) {
  require a < @values.size, b < @values.size
  claim @values.size == old @values.size
  claim every index in 0..@values.size {
    @has_entry(if index == a { b } else if index == b { a } else { index }, old self, index)
  }

  claim @has_same_keys(old self)
  claim every index: Size {
    @changed.has(index) == ((index == a) != (index == b) or (old @changed).has(index))
  }

  if a == b { return }
  @values.swap(a, b)
  @owners.swap(a, b)
  @indexes.value_at(@owners[a]) = a
  @indexes.value_at(@owners[b]) = b
  @changed.add(a)
  @changed.add(b)
}

// Removes the last value, whose key this has to be.
pub fn KeyedList.pop(edit self, key: read K) -> V {
  proved require @values.size > 0 and @key(@values.size - 1) == key
  claim identical(old @values, @values + [result])
  claim every index in 0..@values.size { @key(index) == (old self).key(index) }
  claim identical(@changed, old @changed)

  owner = @owners.remove(@owners.size - 1)
  @indexes.swap_remove(key)

  // The map has moved its last key into the gap.
  if owner < @indexes.size { @owners[@indexes.value_at(owner)] = owner }
  @values.remove(@values.size - 1)
}

pub fn KeyedList.edit_at(edit self, index: Size) -> edit V {
  @changed.add(index)
  @values[index]
}

pub fn KeyedList.edit_range(edit self, start: Size, end: Size) -> edit [V] {
  @changed.add_range(start, end)
  @values[start..end]
}

pub fn KeyedList.clear_changes(edit self) { @changed.clear() }

pub spec fn KeyedList.key(self, index: Int) -> K { @indexes.key_at(@owners[index]) }

// The key and value at `index` are those that `before` had at `old_index`.
pub spec fn KeyedList.has_entry(self, index: Int, before: KeyedList<K, V>, old_index: Int) -> Bool {
  0 <= index < @values.size
    and 0 <= old_index < before.values.size
    and @key(index) == before.key(old_index)
    and identical(@values[index], before.values[old_index])
}

pub spec fn KeyedList.has_same_keys(self, before: KeyedList<K, V>) -> Bool {
  every key: K { @indexes.has(key) == before.indexes.has(key) }
}

// An index is only unmarked if it was in `before` too, and had the same value there.
pub spec fn KeyedList.has_marked_changes(self, before: KeyedList<K, V>) -> Bool {
  every index in 0..@values.size {
    if not @changed.has(index) {
      index < before.values.size
        and not before.changed.has(index)
        and identical(@values[index], before.values[index])
    }
  }
}

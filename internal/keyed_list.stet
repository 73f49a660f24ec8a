// A list whose values can also be found by key, and which marks each index that it writes to. It
// knows nothing about sections.

import ./marks { Marks }

pub type KeyedList<K: Key + Owned, V: Owned> {
  pub readonly values: List<V>,

  // The index of each key's value.
  indexes: Map<K, Size>,

  // For each value, the position of its key in `indexes`. With this, a value can move without its
  // key being hashed, and no key is stored twice.
  owners: List<Size>,

  // A pop may leave a mark past the end, which means nothing.
  pub readonly changed: Marks,
}

pub fn KeyedList.new() -> KeyedList<K, V> {
  KeyedList { values: [], indexes: Map(), owners: [], changed: Marks.new() }
}

pub fn KeyedList.index_of(self, key: read K) -> Size? { @indexes.get(key) }

pub fn KeyedList.key_at(self, index: Int) -> read K { @indexes.key_at(@owners[index]) }

// Adds a key that isn't in the list yet.
pub fn KeyedList.push(edit self, take key: K, take value: V) {
  index = @values.size
  @indexes.put(key, index)
  @owners.push(index)
  @values.push(value)
  @changed.add(index)
}

pub fn KeyedList.swap(edit self, a: Size, b: Size) {
  if a == b { return }
  @values.swap(a, b)
  @owners.swap(a, b)
  @indexes.value_at(@owners[a]) = a
  @indexes.value_at(@owners[b]) = b
  @changed.add(a)
  @changed.add(b)
}

// Removes the last value, whose key this has to be.
pub fn KeyedList.pop(edit self, key: read K) -> V {
  owner = @owners.remove(@owners.size - 1)
  @indexes.swap_remove(key)

  // The map has moved its last key into the gap.
  if owner < @indexes.size { @owners[@indexes.value_at(owner)] = owner }
  @values.remove(@values.size - 1)
}

pub fn KeyedList.edit_at(edit self, index: Size) -> edit V {
  @changed.add(index)
  @values[index]
}

pub fn KeyedList.edit_range(edit self, start: Size, end: Size) -> edit [V] {
  @changed.add_range(start, end)
  @values[start..end]
}

pub fn KeyedList.clear_changes(edit self) { @changed.clear() }

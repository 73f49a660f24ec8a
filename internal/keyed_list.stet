// A list whose values can also be found by key. It knows nothing about sections.

pub type KeyedList<K: Key + Owned, V: Owned> {
  pub readonly values: List<V>,

  // A Set has room for fewer than 2^32 keys, so any position or index fits in a u32.
  keys: Set<K>,

  // For each position in `keys`, the index of that key's value. Every move writes somewhere in
  // here, so it's kept apart from the keys, where far more of it stays in the cache.
  indexes: List<u32>,

  // For each value, the position of its key. With this, a value can move without its key being
  // hashed, and no key is stored twice.
  owners: List<u32>,
}
  tested claim @is_linked()

pub fn KeyedList.new() -> KeyedList<K, V> {
  tested claim result.values.is_empty() and every key: K { result.place(key) == nowhere }

  KeyedList { values: [], keys: Set(), indexes: [], owners: [] }
}

pub fn KeyedList.index_of(self, key: read K) -> Size? {
  tested claim (result else nowhere) == @place(key) and @place(key) < @values.size
  tested claim if result is some(index) {
    every other: K { (@place(other) == index) == (other == key) }
  }

  @indexes[try @keys.position(key)]
}

pub fn KeyedList.key_at(self, index: Int) -> read K {
  tested claim @place(result) == index

  @keys.key_at(@owners[index])
}

// Adds a value at the end. If its key is already in the list, it returns false and changes nothing.
pub fn KeyedList.push(edit self, take key: K, take value: V) -> Bool {
  tested claim result == ((old self).place(old key) == nowhere)
  tested claim if result {
    identical(@values, old @values + [old value])
  } else {
    identical(self, old self)
  }

  tested claim every other: K {
    @place(other)
      == if result and other == old key { old @values.size } else { (old self).place(other) }
  }

  if not @keys.put(key) { return false }
  index = u32(@values.size)
  @indexes.push(index)
  @owners.push(index)
  @values.push(value)
  true
}

pub fn KeyedList.swap(edit self, a: Size, b: Size) {
  require a < @values.size, b < @values.size
  tested claim @values.size == old @values.size
  tested claim every key: K {
    was = (old self).place(key)
    @place(key) == if was == a { b } else if was == b { a } else { was }
  }

  tested claim every key: K { identical(@value(key), (old self).value(key)) }

  if a == b { return }
  @values.swap(a, b)
  @owners.swap(a, b)
  @indexes[@owners[a]] = u32(a)
  @indexes[@owners[b]] = u32(b)
}

// Removes the last value, whose key this has to be.
pub fn KeyedList.pop(edit self, key: read K) -> V {
  proved require @values.size > 0 and @place(key) == @values.size - 1
  tested claim identical(old @values, @values + [result])
  tested claim every other: K {
    @place(other) == if other == key { nowhere } else { (old self).place(other) }
  }

  owner = @owners.remove(@owners.size - 1)
  @keys.swap_remove(key)

  // The set has moved its last key into the gap.
  @indexes.swap_remove(owner)
  if owner < @indexes.size { @owners[@indexes[owner]] = owner }
  @values.remove(@values.size - 1)
}

pub fn KeyedList.edit_at(edit self, index: Size) -> edit V { @values[index] }

pub fn KeyedList.edit_range(edit self, start: Size, end: Size) -> edit [V] { @values[start..end] }

// The claims above are written in terms of these definitions.

// Each key leads to an index of its own, which leads back to it.
spec fn KeyedList.is_linked(self) -> Bool {
  opaque

  @owners.size == @values.size
    and @indexes.size == @values.size
    and @keys.size == @values.size
    and (every index, owner in @owners { owner < @indexes.size and @indexes[owner] == index })
    and every owner in 0..@indexes.size {
      @indexes[owner] < @owners.size and @owners[@indexes[owner]] == owner
    }
}

pub const nowhere = -1

// The index of a key's value, or `nowhere`.
pub spec fn KeyedList.place(self, key: K) -> Int {
  opaque

  tested claim result >= nowhere
  tested claim if @is_linked() { result < @values.size }

  if @keys.position(key) is some(owner) and @indexes.get(owner) is some(index) {
    index
  } else {
    nowhere
  }
}

pub spec fn KeyedList.value(self, key: K) -> V? { @values.get(@place(key)) }

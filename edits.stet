// The calls that change the entries. Each records the indexes that it changes, once for all rounds.

part of sectioned

pub type KeyError = duplicate | missing

KeyError is Shown {
  fn text(self) -> Text {
    match self {
      :duplicate => "the key is already in the array"
      :missing => "the key isn't in the array"
    }
  }
}

// Adds an entry. If the key is already in use, it fails and changes nothing.
pub fn SectionedArray.insert(edit self, take key: K, category: C, take value: V) fails KeyError {
  claim if (old self).has(old key) {
    fails :duplicate
      and identical(@values(), (old self).values())
      and (every other: K { @entries.place(other) == (old @entries).place(other) })
      and identical(@sections, old @sections)
  } else {
    succeeds and identical(@get(old key), some(old value)) and @category_of(old key) == category
  }

  claim if fails { @is_same_as(old self) }
  claim @keeps_other_entries(old self, old key)
  claim @moves_only_edges(old self, old key)
  claim @records_changes(old self) by { @moves_are_the_changes(old self) }
  claim @records_just_moves(old self)
  claim never panics

  index = @size()
  if not @entries.push(key, value) { fail :duplicate }
  @fresh.add(index)
  target = @sections.open(category)
  carry.down(edit @entries, edit @sections, edit @fresh, index, @sections.count(), target)
}

// Removes an entry and returns its value, or returns none if the key isn't in use.
pub fn SectionedArray.remove(edit self, key: K) -> ignorable V? {
  claim (result is not none) == (old self).has(key) and not @has(key)
  claim if result is some(value) {
    identical(some(value), (old self).get(key))
  } else {
    identical(self, old self)
  }

  claim @keeps_other_entries(old self, key)
  claim @moves_only_edges(old self, key)
  claim @records_changes(old self) by { @moves_are_the_changes(old self) }
  claim @records_just_moves(old self)
  claim never panics

  index = try @index_of(key)
  source = @sections.containing(index)
  carry.up(edit @entries, edit @sections, edit @fresh, index, source, @sections.count())
  @sections.close_if_empty(source, edit @fresh)
  @entries.pop(key)
}

// Gives an entry another category. If the key isn't in use, it fails and changes nothing.
pub fn SectionedArray.recategorize(edit self, key: K, category: C) fails KeyError {
  claim if (old self).has(key) {
    succeeds and identical(@get(key), (old self).get(key)) and @category_of(key) == category
  } else {
    fails :missing and identical(self, old self)
  }

  claim @keeps_other_entries(old self, key)
  claim @moves_only_edges(old self, key)
  claim @records_changes(old self) by { @moves_are_the_changes(old self) }
  claim @records_just_moves(old self)
  claim never panics

  index = @index_of(key) else fail :missing

  // Opening a section renumbers those after it, so that comes first.
  target = @sections.open(category)
  source = @sections.containing(index)
  if source < target {
    carry.up(edit @entries, edit @sections, edit @fresh, index, source, target)
  } else if target < source {
    carry.down(edit @entries, edit @sections, edit @fresh, index, source, target)
  }

  @sections.close_if_empty(source, edit @fresh)
}

// Gives every entry of one category another, which may already have some. The renamed entries keep
// their order. Nothing moves unless they have to pass other sections, which may lose their order.
pub fn SectionedArray.rename_category(edit self, old_category: C, new_category: C) {
  claim if old_category == new_category or (old self).range_of(old_category).size() == 0 {
    identical(self, old self)
  }

  claim @renames(old self, old_category, new_category)
  claim @keeps_order_of(old self, old_category)
  claim @moves_only_what_it_must(old self, old_category, new_category)
  claim @records_changes(old self) by { @moves_are_the_changes(old self) }
  claim @records_just_moves(old self)
  claim never panics

  if old_category == new_category or @range_of(old_category).size() == 0 { return }
  if @sections.relabel(@sections.rank(old_category), new_category) { return }

  // Opening a section renumbers those after it, so that comes first.
  target = @sections.open(new_category)
  source = @sections.rank(old_category)

  // The source has just the keys to rename. This step and the next make the proof much quicker.
  prove every key: K {
    @category(key) == (old self).category(key)
      and @sections.spans(source, @entries.place(key)) == (@category(key) == old_category)
  }

  // If the two sections aren't neighbors, the source's neighbor on that side is to be passed.
  prove if source + 1 < target or target + 1 < source {
    was = (old @sections).rank(old_category)
    passed = (old @sections).categories[if source < target { was + 1 } else { was - 1 }]
    old_category < passed < new_category or new_category < passed < old_category
  }

  merge.into(edit @entries, edit @sections, edit @fresh, source, target)
  @sections.close_if_empty(source, edit @fresh)
}

// Lends a key's value to be changed in place, as in `if edit array.edit_value(key) is some(value)`.
// The value counts as changed, whether or not it's written to.
pub fn SectionedArray.edit_value(edit self, key: K) -> edit V? {
  index = try @index_of(key)
  @fresh.add(index)
  @entries.edit_at(index)
}

// Lends a category's values to be changed in place, and counts them all as changed. Each key stays
// with its index, so sorting the slice would give the keys one another's values. Use
// `sort_section`.
pub fn SectionedArray.edit_section(edit self, category: C) -> edit [V] {
  range = @range_of(category)
  @fresh.add_range(range.start, range.end)
  @entries.edit_range(range.start, range.end)
}

// Sorts a category's entries by what `sort_key` gives for their values, least first, as in
// `array.sort_section(category, sprite => sprite.depth)`. Ties keep their order, and a NaN goes
// last. Only the indexes that now hold another entry count as changed.
pub fn SectionedArray.sort_section<K, C, V, O: Ordered>(
  edit self,
  category: C,
  sort_key: fn(V) -> O,
) {
  claim @only_reorders(old self, (old self).range_of(category))
  claim @records_changes(old self) by { @moves_are_the_changes(old self) }
  claim @records_just_moves(old self)

  range = @range_of(category)
  var sources = List.filled_by(range.size(), offset => u32(range.start + offset))
  sources.sort_by(source => sort_key(@entries.value_at(source)))
  @entries.rearrange(range.start, sources)
  for offset, source in sources {
    invariant every index: Size {
      @fresh.has(index)
        == ((old @fresh).has(index)
          or (range.start <= index < range.start + offset
            and sources[index - range.start] != index))
    }

    if source != range.start + offset { @fresh.add(range.start + offset) }
  }
}

// Replaces the entries with a saved array's, as for an undo, and counts every index as changed in
// every round. Unlike an assignment, it keeps this array's followers and mirrors.
pub fn SectionedArray.restore(edit self, take saved: SectionedArray<K, C, V>) {
  claim identical(@entries, (old saved).entries) and identical(@sections, (old saved).sections)
  claim identical(@rounds, old @rounds)
  claim every round: Follower? { @is_all_changed_in(round) == @rounds.has(round) }
  claim never panics

  @entries = take saved.entries

  // This swaps our sweeps for the saved array's, which is harmless. A sweep only says that some
  // indexes have changed, and the last line says so of every index in the array. One that's past
  // the end means nothing, and is marked anyway when an insert brings it into the array.
  @sections = take saved.sections
  @fresh.add_range(0, @size())
}

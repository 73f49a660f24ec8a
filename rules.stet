// The rules that each edit claims, as relations between the array before it and after it.

part of sectioned

// Every key but the edited one has the value and the category that it had, or is still absent.
pub spec fn SectionedArray.keeps_other_entries(
  self,
  before: SectionedArray<K, C, V>,
  edited: K,
) -> Bool {
  every key: K {
    if key != edited {
      identical(@entries.value(key), before.entries.value(key))
        and @category(key) == before.category(key)
    }
  }
}

// Apart from the edited entry, at most one entry of each section has a new index, and it was that
// section's first or last.
pub spec fn SectionedArray.moves_only_edges(
  self,
  before: SectionedArray<K, C, V>,
  edited: K,
) -> Bool {
  every section in 0..before.sections.categories.size {
    start = Int(before.sections.bounds[section])
    end = Int(before.sections.bounds[section + 1])
    @leaves_in_place(before, edited, start + 1, end)
      or @leaves_in_place(before, edited, start, end - 1)
  }
}

spec fn SectionedArray.leaves_in_place(
  self,
  before: SectionedArray<K, C, V>,
  edited: K,
  start: Int,
  end: Int,
) -> Bool {
  every key: K {
    was = before.entries.place(key)
    if key != edited and start <= was < end { @entries.place(key) == was }
  }
}

// Every key has the value and the category that it had, and only those in the range have moved.
pub spec fn SectionedArray.only_reorders(
  self,
  before: SectionedArray<K, C, V>,
  range: Range,
) -> Bool {
  identical(@sections, before.sections) and every key: K {
    was = before.entries.place(key)
    identical(@entries.value(key), before.entries.value(key))
      and @category(key) == before.category(key)
      and (range.start <= was < range.end or @entries.place(key) == was)
  }
}

// Every key has the value that it had. Those of the old category have the new one, and the rest
// have the one that they had.
pub spec fn SectionedArray.renames(
  self,
  before: SectionedArray<K, C, V>,
  old_category: C,
  new_category: C,
) -> Bool {
  @size() == before.size() and every key: K {
    identical(@entries.value(key), before.entries.value(key))
      and if before.category(key) == old_category {
        @category(key) == new_category
      } else {
        @category(key) == before.category(key)
      }
  }
}

// The entries that had this category are in the same order among themselves as they were.
pub spec fn SectionedArray.keeps_order_of(
  self,
  before: SectionedArray<K, C, V>,
  category: C,
) -> Bool {
  every a: K, b: K {
    if before.category(a) == category and before.category(b) == category {
      (@entries.place(a) < @entries.place(b)) == (before.entries.place(a) < before.entries.place(b))
    }
  }
}

// The renamed entries move only if they have a section to pass. Any other entry moves only if its
// index now belongs to another category.
pub spec fn SectionedArray.moves_only_what_it_must(
  self,
  before: SectionedArray<K, C, V>,
  old_category: C,
  new_category: C,
) -> Bool {
  every key: K {
    was = before.entries.place(key)
    @entries.place(key) == was
      or if before.category(key) == old_category {
        any other in before.sections.categories {
          old_category < other < new_category or new_category < other < old_category
        }
      } else {
        @sections.category_at(was) != before.category(key)
      }
  }
}

// In every round, each index that's new or has another value is recorded as changed, and no record
// is lost.
pub spec fn SectionedArray.records_changes(self, before: SectionedArray<K, C, V>) -> Bool {
  every round: Follower? {
    if @rounds.has(round) { @records_changes_in(round, before) }
  }
}

pub spec fn SectionedArray.records_changes_in(
  self,
  round: Follower?,
  before: SectionedArray<K, C, V>,
) -> Bool {
  every index, value in @entries.values {
    if not @is_changed_in(round, index) {
      index < before.entries.values.size
        and not before.is_changed_in(round, index)
        and identical(value, before.entries.values[index])
    }
  }
}

// In every round, an entry's index is recorded as changed just if it already was, or the entry is
// new to it.
pub spec fn SectionedArray.records_just_moves(self, before: SectionedArray<K, C, V>) -> Bool {
  carry.is_recorded(@entries, @sections, @fresh, before.entries, before.sections, before.fresh)
    and identical(@rounds, before.rounds)
}

// In every round, an index is recorded as changed just if it already was, or it's from `start` up
// to `end`.
pub spec fn SectionedArray.records_just(
  self,
  before: SectionedArray<K, C, V>,
  start: Int,
  end: Int,
) -> Bool {
  identical(@rounds, before.rounds) and every round: Follower?, index: Size {
    @is_changed_in(round, index) == (before.is_changed_in(round, index) or start <= index < end)
  }
}

// The mirror matches the array at every index that isn't recorded as changed.
pub spec fn SectionedArray.is_tracking_in(self, round: Follower?, mirror: [V]) -> Bool {
  every index, value in @entries.values {
    @is_changed_in(round, index) or (index < mirror.size and identical(mirror[index], value))
  }
}

// This is true of a new mirror, and stays true for as long as it's only synced with this array.
pub spec fn SectionedArray.can_sync(self, mirror: Mirror<V>) -> Bool {
  mirror.version <= @rounds.newest and every round: Follower? {
    if @rounds.has(round) and not @finds_behind(round, mirror) {
      @is_tracking_in(round, mirror.items)
    }
  }
}

spec fn SectionedArray.finds_behind(self, round: Follower?, mirror: Mirror<V>) -> Bool {
  mirror.version != @rounds.version_of(round) or mirror.version == last_version
}

// The mirror has been brought up to date through a round, and `copied` says how.
spec fn SectionedArray.has_synced(
  self,
  before: SectionedArray<K, C, V>,
  round: Follower?,
  mirror: Mirror<V>,
  old_mirror: Mirror<V>,
  copied: Changes,
) -> Bool {
  is_behind = before.finds_behind(round, old_mirror)
  mirror.version == @rounds.version_of(round)
    and copied.is_from(round)
    and (if is_behind { copied.is_whole(@size()) })
    and (if is_behind or before.is_tracking_in(round, old_mirror.items) {
      identical(mirror.items, @values())
    })
    and every index in 0..min(mirror.items.size, old_mirror.items.size) {
      copies.covers(copied.ranges, index) or identical(mirror.items[index], old_mirror.items[index])
    }
}

pub spec fn Changes.is_from(self, round: Follower?) -> Bool { @origin.source == :round(round) }

// One range over the whole array, or none if it's empty.
spec fn Changes.is_whole(self, size: Int) -> Bool {
  @size == size
    and @ranges.size == min(size, 1)
    and every range in @ranges { range.start == 0 and range.end == size }
}

// The entries are as they were, and so is every round but this one.
pub spec fn SectionedArray.only_affects(
  self,
  round: Follower?,
  before: SectionedArray<K, C, V>,
) -> Bool {
  identical(@sections.categories, before.sections.categories)
    and @sections.bounds == before.sections.bounds
    and identical(@entries, before.entries)
    and @rounds.newest >= before.rounds.newest
    and (every other: Follower? {
      if other != round {
        @rounds.has(other) == before.rounds.has(other)
          and @rounds.version_of(other) == before.rounds.version_of(other)
      }
    })
    and every other: Follower?, index: Size {
      if other != round and @rounds.has(other) {
        @is_changed_in(other, index) == before.is_changed_in(other, index)
      }
    }
}

// Nothing is recorded as changed in this round, and it has a new version just if something was.
// The entries and the other rounds are as they were.
pub spec fn SectionedArray.starts_a_round(
  self,
  round: Follower?,
  before: SectionedArray<K, C, V>,
) -> Bool {
  @only_affects(round, before)
    and @rounds.has(round)
    and (every index in 0..@entries.values.size { not @is_changed_in(round, index) })
    and if any index in 0..@entries.values.size { before.is_changed_in(round, index) } {
      @rounds.has_new_version(before.rounds, round)
    } else {
      @rounds.keeps_versions(before.rounds)
    }
}

// What's in the report's ranges and inside the array has been added to this round's changes, and
// nothing else differs.
spec fn SectionedArray.takes_back(
  self,
  round: Follower?,
  report: Changes,
  before: SectionedArray<K, C, V>,
) -> Bool {
  @only_affects(round, before)
    and identical(@sections, before.sections)
    and @rounds.keeps_versions(before.rounds)
    and every index: Size {
      @is_changed_in(round, index)
        == (before.is_changed_in(round, index)
          or (index < @size() and copies.covers(report.ranges, index)))
    }
}

pub spec fn SectionedArray.has_same_report(
  self,
  other: SectionedArray<K, C, V>,
  round: Follower?,
  costs: Costs,
) -> Bool {
  @rounds.has(round)
    and other.rounds.has(round)
    and @report(round, costs) == other.report(round, costs)
}

// No round has come, gone or ended with changes.
pub spec fn SectionedArray.keeps_rounds(self, before: SectionedArray<K, C, V>) -> Bool {
  @rounds.keeps_versions(before.rounds)
}

pub spec fn SectionedArray.is_all_changed_in(self, round: Follower?) -> Bool {
  @rounds.has(round) and every index in 0..@size() { @is_changed_in(round, index) }
}

// Nothing differs, except perhaps for the layout of a hash table.
pub spec fn SectionedArray.is_same_as(self, before: SectionedArray<K, C, V>) -> Bool {
  @entries.is_same_as(before.entries)
    and identical(@sections, before.sections)
    and identical(@fresh, before.fresh)
    and identical(@rounds, before.rounds)
}

spec fn SectionedArray.category(self, key: K) -> C? { @sections.category_at(@entries.place(key)) }

internal spec fn SectionedArray.is_changed_in(self, round: Follower?, index: Int) -> Bool {
  @sections.is_fresh(@fresh, index) or @rounds.owes(round, index)
}

// No other ranges that cover the changes cost less than the reported ones. As a claim of `changes`,
// this would be part of a user's release that relies on those, where Stet couldn't prove it.
pub proof fn SectionedArray.reports_the_cheapest(self, round: Follower?, costs: Costs) {
  require @rounds.has(round)
  claim copies.has_no_cheaper_cover(@report(round, costs).ranges, @changed(round), @size(), costs)

  copies.no_cover_is_cheaper(@report(round, costs).ranges, @changed(round), @size(), costs)
}

// A round has the same report wherever the same indexes count as changed in it.
internal proof fn SectionedArray.reports_agree(
  self,
  other: SectionedArray<K, C, V>,
  round: Follower?,
  costs: Costs,
) {
  require @rounds.has(round), other.rounds.has(round), @size() == other.size()
  require every index in 0..@size() {
    @is_changed_in(round, index) == other.is_changed_in(round, index)
  }

  claim @report(round, costs) == other.report(round, costs)

  copies.plans_agree(
    @report(round, costs).ranges,
    @changed(round),
    other.report(round, costs).ranges,
    other.changed(round),
    @size(),
    costs,
  )
}

// Every index is some key's, so if only moves change values, recording the moves is enough.
proof fn SectionedArray.moves_are_the_changes(self, before: SectionedArray<K, C, V>) {
  require @records_just_moves(before)
  require every key: K {
    if @entries.place(key) == before.entries.place(key) {
      identical(@entries.value(key), before.entries.value(key))
    }
  }

  claim @records_changes(before)

  prove every index, value in @entries.values {
    @sections.is_fresh(@fresh, index)
      or (not before.sections.is_fresh(before.fresh, index)
        and identical(some(value), before.entries.values.get(index)))
  } by {
    prove @entries.place(@entries.key_at(index)) == index
  }
}

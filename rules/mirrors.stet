// The terms in which claims say how a mirror stands to its array, before a sync and after it.

part of sectioned

// The mirror matches the array at every index that isn't recorded as changed.
pub spec fn SectionedArray.is_tracking_in(self, round: Follower?, mirror: [V]) -> Bool {
  every index, value in @entries.values {
    @is_changed_in(round, index) or (index < mirror.size and identical(mirror[index], value))
  }
}

// This is true of a new mirror, and stays true for as long as it's only synced with this array.
pub spec fn SectionedArray.can_sync(self, mirror: Mirror<V>) -> Bool {
  mirror.version <= @rounds.newest and every round: Follower? {
    if @rounds.has(round) and not @finds_behind(round, mirror) {
      @is_tracking_in(round, mirror.items)
    }
  }
}

spec fn SectionedArray.finds_behind(self, round: Follower?, mirror: Mirror<V>) -> Bool {
  mirror.version != @rounds.version_of(round) or mirror.version == last_version
}

// The mirror has been brought up to date through a round, and `copied` says how.
spec fn SectionedArray.has_synced(
  self,
  before: SectionedArray<K, C, V>,
  round: Follower?,
  mirror: Mirror<V>,
  old_mirror: Mirror<V>,
  copied: Changes,
) -> Bool {
  is_behind = before.finds_behind(round, old_mirror)
  mirror.version == @rounds.version_of(round)
    and copied.is_from(round)
    and (if is_behind { copied.is_whole(@size()) })
    and (if is_behind or before.is_tracking_in(round, old_mirror.items) {
      identical(mirror.items, @values())
    })
    and every index in 0..min(mirror.items.size, old_mirror.items.size) {
      copies.covers(copied.ranges, index) or identical(mirror.items[index], old_mirror.items[index])
    }
}

// One range over the whole array, or none if it's empty.
spec fn Changes.is_whole(self, size: Int) -> Bool {
  @size == size
    and @ranges.size == min(size, 1)
    and every range in @ranges { range.start == 0 and range.end == size }
}

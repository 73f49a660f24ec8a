// Mirrors, and the calls that bring one up to date.

part of sectioned

// A copy of an array's values, which `sync` or `sync_for` keeps up to date. Use it with just one
// array, since it can't tell one from another.
pub type Mirror<V: Owned> {
  items: List<V>,

  // The version that its last sync left that round with, or 0 if it was never synced.
  version: Int,
}

pub fn Mirror.new() -> Mirror<V> { Mirror { items: [], version: 0 } }

// What the array held at this mirror's last sync.
pub fn Mirror.values(self) -> [V] { @items }

fn Mirror.is_behind(self, version: Version) -> Bool {
  @version != version or version == last_version
}

// Makes a mirror match the array, starts a new round, and returns what it copied. That's this
// round's changes, or the whole array if the mirror missed a round that had any, or was last synced
// through a follower.
pub fn SectionedArray.sync<K, C, V: Owned + Copy>(
  edit self,
  edit mirror: Mirror<V>,
  costs: Costs,
) -> ignorable Changes {
  claim @has_synced(old self, none, mirror, old mirror, result)
  claim (old self).finds_behind(none, old mirror) or result == (old self).changes(costs)
  claim @starts_a_round(none, old self)
  claim never panics

  @sync_round(none, edit mirror, costs)
}

// Like `sync`, but it ends only this follower's round. The mirror is copied whole unless its last
// sync was through this follower, and it has missed none of the follower's changes since.
pub fn SectionedArray.sync_for<K, C, V: Owned + Copy>(
  edit self,
  follower: Follower,
  edit mirror: Mirror<V>,
  costs: Costs,
) -> ignorable Changes fails FollowerError {
  claim if (old @rounds).has(follower) {
    succeeds
      and @has_synced(old self, follower, mirror, old mirror, result)
      and ((old self).finds_behind(follower, old mirror)
        or result == (old self).report(follower, costs))
      and @starts_a_round(follower, old self)
  } else {
    fails :dropped and identical(self, old self) and identical(mirror, old mirror)
  }

  claim never panics

  if not @rounds.has(follower) { fail :dropped }
  @sync_round(follower, edit mirror, costs)
}

fn SectionedArray.sync_round<K, C, V: Owned + Copy>(
  edit self,
  round: Follower?,
  edit mirror: Mirror<V>,
  costs: Costs,
) -> Changes {
  proved require @rounds.has(round)
  claim @has_synced(old self, round, mirror, old mirror, result)
  claim (old self).finds_behind(round, old mirror) or result == (old self).report(round, costs)
  claim @starts_a_round(round, old self)

  is_behind = mirror.is_behind(@rounds.version(round))
  var changes = @end_round(round, costs)
  mirror.version = @rounds.version(round)
  if is_behind {
    mirror.items.clear()
    changes.ranges.clear()
    if changes.size > 0 { changes.ranges.push(Range { start: 0, end: changes.size }) }
  } else {
    mirror.items.truncate(changes.size)
    for done, range in changes.ranges {
      invariant if (old self).is_tracking_in(round, (old mirror).items) {
        every index, value in mirror.items {
          copies.covers(changes.ranges[done..], index) or identical(value, @entries.values[index])
        }
      }

      invariant every index, value in mirror.items {
        copies.covers(changes.ranges, index) or identical(value, (old mirror).items[index])
      }

      copies.copy_range(@entries.values, range, edit mirror.items)
    }
  }

  mirror.items.extend(@entries.values[mirror.items.size..])
  changes
}

// The terms in which claims say what counts as changed in a round, and what a call does to that.
// A round is a follower's, or the array's own if it's none.

part of sectioned

// The index is fresh, or the round owes it.
internal spec fn SectionedArray.is_changed_in(self, round: Follower?, index: Int) -> Bool {
  @sections.is_fresh(@fresh, index) or @rounds.owes(round, index)
}

pub spec fn SectionedArray.is_all_changed_in(self, round: Follower?) -> Bool {
  @rounds.has(round) and every index in 0..@size() { @is_changed_in(round, index) }
}

// In every round, each index that's new or has another value is recorded as changed, and no record
// is lost.
pub spec fn SectionedArray.records_changes(self, before: SectionedArray<K, C, V>) -> Bool {
  every round: Follower? {
    if @rounds.has(round) { @records_changes_in(round, before) }
  }
}

pub spec fn SectionedArray.records_changes_in(
  self,
  round: Follower?,
  before: SectionedArray<K, C, V>,
) -> Bool {
  every index, value in @entries.values {
    if not @is_changed_in(round, index) {
      index < before.entries.values.size
        and not before.is_changed_in(round, index)
        and identical(value, before.entries.values[index])
    }
  }
}

// In every round, an entry's index is recorded as changed just if it already was, or the entry is
// new to it.
pub spec fn SectionedArray.records_just_moves(self, before: SectionedArray<K, C, V>) -> Bool {
  carry.is_recorded(@entries, @sections, @fresh, before.entries, before.sections, before.fresh)
    and identical(@rounds, before.rounds)
}

// In every round, an index is recorded as changed just if it already was, or it's from `start` up
// to `end`.
pub spec fn SectionedArray.records_just(
  self,
  before: SectionedArray<K, C, V>,
  start: Int,
  end: Int,
) -> Bool {
  identical(@rounds, before.rounds) and every round: Follower?, index: Size {
    @is_changed_in(round, index) == (before.is_changed_in(round, index) or start <= index < end)
  }
}

// No round has come, gone or ended with changes.
pub spec fn SectionedArray.keeps_rounds(self, before: SectionedArray<K, C, V>) -> Bool {
  @rounds.keeps_versions(before.rounds)
}

// The entries are as they were, and so is every round but this one.
pub spec fn SectionedArray.only_affects(
  self,
  round: Follower?,
  before: SectionedArray<K, C, V>,
) -> Bool {
  identical(@sections.categories, before.sections.categories)
    and @sections.bounds == before.sections.bounds
    and identical(@entries, before.entries)
    and @rounds.newest >= before.rounds.newest
    and (every other: Follower? {
      if other != round {
        @rounds.has(other) == before.rounds.has(other)
          and @rounds.version_of(other) == before.rounds.version_of(other)
      }
    })
    and every other: Follower?, index: Size {
      if other != round and @rounds.has(other) {
        @is_changed_in(other, index) == before.is_changed_in(other, index)
      }
    }
}

// Nothing is recorded as changed in this round, and it has a new version just if something was.
// The entries and the other rounds are as they were.
pub spec fn SectionedArray.starts_a_round(
  self,
  round: Follower?,
  before: SectionedArray<K, C, V>,
) -> Bool {
  @only_affects(round, before)
    and @rounds.has(round)
    and (every index in 0..@entries.values.size { not @is_changed_in(round, index) })
    and if any index in 0..@entries.values.size { before.is_changed_in(round, index) } {
      @rounds.has_new_version(before.rounds, round)
    } else {
      @rounds.keeps_versions(before.rounds)
    }
}

// What's in the report's ranges and inside the array has been added to this round's changes, and
// nothing else differs.
spec fn SectionedArray.takes_back(
  self,
  round: Follower?,
  report: Changes,
  before: SectionedArray<K, C, V>,
) -> Bool {
  @only_affects(round, before)
    and identical(@sections, before.sections)
    and @rounds.keeps_versions(before.rounds)
    and every index: Size {
      @is_changed_in(round, index)
        == (before.is_changed_in(round, index)
          or (index < @size() and copies.covers(report.ranges, index)))
    }
}

pub spec fn SectionedArray.has_same_report(
  self,
  other: SectionedArray<K, C, V>,
  round: Follower?,
  costs: Costs,
) -> Bool {
  @rounds.has(round)
    and other.rounds.has(round)
    and @report(round, costs) == other.report(round, costs)
}

pub spec fn Changes.is_from(self, round: Follower?) -> Bool { @origin.source == :round(round) }

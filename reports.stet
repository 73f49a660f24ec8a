// The calls that report a round's changes, and that take a report back. Each has a form for the
// array's own round and a `_for` form for a follower's, and the two share a private function.

part of sectioned

// Copying a range of n values costs `per_copy + n * per_value`, in any unit.
pub type Costs = copies.Costs
pub type Cost = copies.Cost

// To bring a buffer up to date, make it `size` long, keeping what it holds, and copy these ranges
// of the array into it. They're in ascending order, none is empty, and no two touch. To make one by
// hand, leave out `origin`.
pub data Changes { size: Size, ranges: List<Range>, origin: Origin = Origin.by_hand() }

// Which round a report came from, if any. It's only for `give_back` and `give_back_for` to read.
pub type Origin { source: Source }

type Source = by_hand | round(Follower?)

// Two reports are equal if they ask for the same copies, wherever they came from.
Origin is Equal {
  fn equals(self, _other: Origin) -> Bool { true }
}

fn Origin.by_hand() -> Origin { Origin { source: :by_hand } }

fn Origin.of_round(round: Follower?) -> Origin { Origin { source: :round(round) } }

// Whether this round may be given the report.
fn Changes.is_for(self, round: Follower?) -> Bool {
  @origin.source is :by_hand or @origin.source == :round(round)
}

pub type ReportError = | wrong_round

ReportError is Shown {
  fn text(self) -> Text { "the report came from another round" }
}

// What `take_changes` would return now. This is only a look, and the round goes on.
pub fn SectionedArray.changes(self, costs: Costs) -> Changes {
  claim result.size == @values().size and result.is_from(none)
  claim copies.is_cheapest_cover(result.ranges, @changed(none), result.size, costs)
  claim result.ranges.is_empty() == every index in 0..@size() { not @is_changed_in(none, index) }
  claim never panics

  @report(none, costs)
}

// What `take_changes_for` would return now. This is only a look, and the round goes on.
pub fn SectionedArray.changes_for(self, follower: Follower, costs: Costs) -> Changes
    fails FollowerError {
  claim if @rounds.has(follower) {
    succeeds and result == @report(follower, costs) and result.is_from(follower)
  } else {
    fails :dropped
  }

  claim never panics

  if not @rounds.has(follower) { fail :dropped }
  @report(follower, costs)
}

fn SectionedArray.report(self, round: Follower?, costs: Costs) -> Changes {
  require @rounds.has(round)
  claim result.size == @size() and result.is_from(round)
  claim copies.is_cheapest_cover(result.ranges, @changed(round), result.size, costs)
  claim result.ranges.is_empty() == every index in 0..@size() { not @is_changed_in(round, index) }

  ranges = copies.plan(@changed(round), @size(), costs)
  Changes { size: @size(), ranges, origin: Origin.of_round(round) }
}

fn SectionedArray.changed(self, round: Follower?) -> Marks {
  require @rounds.has(round)
  claim every index: Size { result.has(index) == @is_changed_in(round, index) }

  var changed = copy @fresh
  @sections.mark_sweeps(edit changed)
  changed.add_all(@rounds.owed(round))
  changed
}

// Returns this round's changes, and starts a new round. Read the ranges' values before the next
// edit. If they then can't be uploaded, pass the report to `give_back`.
pub fn SectionedArray.take_changes(edit self, costs: Costs) -> Changes {
  claim result == (old self).changes(costs) and result.is_from(none)
  claim @starts_a_round(none, old self)
  claim never panics

  @end_round(none, costs)
}

// Like `take_changes`, for a follower's round. No other round ends.
pub fn SectionedArray.take_changes_for(edit self, follower: Follower, costs: Costs) -> Changes
    fails FollowerError {
  claim if (old @rounds).has(follower) {
    succeeds
      and result == (old self).report(follower, costs)
      and result.is_from(follower)
      and @starts_a_round(follower, old self)
  } else {
    fails :dropped and identical(self, old self)
  }

  claim never panics

  if not @rounds.has(follower) { fail :dropped }
  @end_round(follower, costs)
}

fn SectionedArray.end_round(edit self, round: Follower?, costs: Costs) -> Changes {
  proved require @rounds.has(round)
  claim result == (old self).report(round, costs) and result.is_from(round)
  claim @starts_a_round(round, old self)

  // The round is ending, so unlike `report` this needs no copy of the fresh set.
  @sections.mark_sweeps(edit @fresh)
  @rounds.end(round, edit @fresh)
  ranges = copies.plan(@fresh, @size(), costs)
  changes = Changes { size: @size(), ranges, origin: Origin.of_round(round) }
  proof copies.plans_agree(
    changes.ranges,
    @fresh,
    (old self).report(round, costs).ranges,
    (old self).changed(round),
    @size(),
    costs,
  )
  @fresh.clear()
  @sections.clear_sweeps()
  if not changes.ranges.is_empty() { @rounds.raise_version(round) }
  changes
}

// Counts every index in a report's ranges as changed again, if it's still inside the array. Reports
// can be given back after further edits and rounds, in any order, and more than once. If the
// report is a follower's, it fails and changes nothing.
pub fn SectionedArray.give_back(edit self, report: Changes) fails ReportError {
  claim if report.is_for(none) {
    succeeds and @takes_back(none, report, old self)
  } else {
    fails :wrong_round and identical(self, old self)
  }

  claim never panics

  @mark_report(none, report)
}

// Like `give_back`, but the report counts for this follower alone, and can't be another round's.
pub fn SectionedArray.give_back_for(edit self, follower: Follower, report: Changes)
    fails FollowerError | ReportError {
  claim if not (old @rounds).has(follower) {
    fails :dropped and identical(self, old self)
  } else if report.is_for(follower) {
    succeeds and @takes_back(follower, report, old self)
  } else {
    fails :wrong_round and identical(self, old self)
  }

  claim never panics

  if not @rounds.has(follower) { fail :dropped }
  @mark_report(follower, report)
}

fn SectionedArray.mark_report(edit self, round: Follower?, report: Changes) fails ReportError {
  proved require @rounds.has(round)
  claim succeeds == report.is_for(round)
  claim if succeeds { @takes_back(round, report, old self) } else { identical(self, old self) }

  if not report.is_for(round) { fail :wrong_round }
  for done, range in report.ranges {
    invariant @rounds.keeps_versions(old @rounds)
    invariant every other: Follower?, index: Size {
      if @rounds.has(other) {
        @is_changed_in(other, index)
          == ((old self).is_changed_in(other, index)
            or (other == round and index < @size() and copies.covers(report.ranges[..done], index)))
      }
    }

    @rounds.mark(round, range.start, min(range.end, @size()), edit @fresh)
  }
}

// Laws that keep the rounds apart: one round's calls and reports never reach another.

part of proved

// Nothing that's done with one round changes the entries, or another round's report.
pub fn call_one_round(
  edit array: Array,
  round: Follower?,
  one_call: Call,
  edit mirror: Mirror<Int>,
  other: Follower?,
  costs: Costs,
) {
  claim array.values() == (old array).values() and keeps_every_key(array, old array)
  claim if other != round and (old array).rounds.has(other) {
    array.has_same_report(old array, other, costs)
  }

  call(edit array, round, one_call, edit mirror)
  proof if other != round and array.rounds.has(other) {
    array.reports_agree(old array, other, costs)
  }
}

// Nor does adding a follower.
pub fn add_follower(edit array: Array, other: Follower?, costs: Costs) -> Follower {
  claim array.values() == (old array).values() and keeps_every_key(array, old array)
  claim if (old array).rounds.has(other) { array.has_same_report(old array, other, costs) }

  follower = array.add_follower()
  proof if (old array).rounds.has(other) { array.reports_agree(old array, other, costs) }
  follower
}

// A report is accepted by the round that it came from and by no other, however it was read, and
// whatever ranges it's been left with. `later` stands for the array after any further calls.
pub fn give_back_later(
  edit array: Array,
  round: Follower?,
  reading: Reading,
  edit mirror: Mirror<Int>,
  costs: Costs,
  ranges: List<Range>,
  edit later: Array,
  receiver: Follower?,
) {
  claim if (old array).rounds.has(round) {
    succeeds == (receiver == round and (old later).rounds.has(receiver))
  }

  claim if fails { identical(later, old later) }

  var report = match reading {
    :look => look(array, round, costs)
    :take_changes => take_round(edit array, round, costs)
    :sync => sync(edit array, round, edit mirror, costs)
  }

  report.ranges = ranges
  give_back(edit later, receiver, report)
}

// Any round accepts a report that's made by hand.
pub fn give_back_by_hand(edit array: Array, round: Follower?, size: Size, ranges: List<Range>) {
  claim succeeds == (old array).rounds.has(round)

  give_back(edit array, round, Changes { size, ranges })
}

// The rest of this file only serves the laws.

pub type Reading = look | take_changes | sync

pub type Call = take_changes(Costs) | sync(Costs) | give_back(Changes) | reset | drop

// Makes a call on one round. The array's own can't be reset or dropped.
fn call(edit array: Array, round: Follower?, one_call: Call, edit mirror: Mirror<Int>) {
  claim array.only_affects(round, old array)
  claim every other: Mirror<Int> {
    if (old array).can_sync(other) { array.can_sync(other) }
  }

  {
    match one_call {
      :take_changes(costs) => _ = take_round(edit array, round, costs)
      :sync(costs) => sync(edit array, round, edit mirror, costs)
      :give_back(report) => give_back(edit array, round, report)
      :reset => if round is some(follower) { array.reset_follower(follower) }
      :drop => if round is some(follower) { array.drop_follower(follower) }
    }
  } catch _ {}
}

// These four make the array's own call or a follower's, as the round asks.

fn look(array: Array, round: Follower?, costs: Costs) -> Changes fails FollowerError {
  if round is some(follower) { array.changes_for(follower, costs) } else { array.changes(costs) }
}

fn take_round(edit array: Array, round: Follower?, costs: Costs) -> Changes fails FollowerError {
  claim succeeds == (old array).rounds.has(round)
  claim if succeeds {
    array.starts_a_round(round, old array)
      and result.is_from(round)
      and (every range in result.ranges { range.end <= array.size() })
      and every index in 0..array.size() {
        if (old array).is_changed_in(round, index) { copies.covers(result.ranges, index) }
      }
  }

  if round is some(follower) {
    array.take_changes_for(follower, costs)
  } else {
    array.take_changes(costs)
  }
}

fn give_back(edit array: Array, round: Follower?, report: Changes)
    fails FollowerError | ReportError {
  if round is some(follower) {
    array.give_back_for(follower, report)
  } else {
    array.give_back(report)
  }
}

fn sync(
  edit array: Array,
  round: Follower?,
  edit mirror: Mirror<Int>,
  costs: Costs,
) -> ignorable Changes fails FollowerError {
  if round is some(follower) {
    array.sync_for(follower, edit mirror, costs)
  } else {
    array.sync(edit mirror, costs)
  }
}

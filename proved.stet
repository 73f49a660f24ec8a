// Laws about several calls, as functions that make them. This module is only here for its claims.
// Each part begins with its laws, which are its `pub` functions, and "What's proved" in README.md
// names them. A round is a follower's, or the array's own if it's none.

// This covers the package's modules too. In sectioned.stet, it would also make each user's release
// prove their guards again for its own types, and be rejected if it couldn't.
must not panic

part laws/edits

import ./copies
import ./sectioned {
  Changes, Costs, Follower, FollowerError, KeyError, Mirror, Range, ReportError, SectionedArray,
}

type Array = SectionedArray<Int, Int, Int>

fn look(array: Array, round: Follower?, costs: Costs) -> Changes fails FollowerError {
  if round is some(follower) { array.changes_for(follower, costs) } else { array.changes(costs) }
}

fn take_round(edit array: Array, round: Follower?, costs: Costs) -> Changes fails FollowerError {
  claim succeeds == (old array).rounds.has(round)
  claim if succeeds {
    array.starts_a_round(round, old array)
      and result.is_from(round)
      and (every range in result.ranges { range.end <= array.size() })
      and every index in 0..array.size() {
        if (old array).is_changed_in(round, index) { copies.covers(result.ranges, index) }
      }
  }

  if round is some(follower) {
    array.take_changes_for(follower, costs)
  } else {
    array.take_changes(costs)
  }
}

fn give_back(edit array: Array, round: Follower?, report: Changes)
    fails FollowerError | ReportError {
  if round is some(follower) {
    array.give_back_for(follower, report)
  } else {
    array.give_back(report)
  }
}

fn sync(
  edit array: Array,
  round: Follower?,
  edit mirror: Mirror<Int>,
  costs: Costs,
) -> ignorable Changes fails FollowerError {
  if round is some(follower) {
    array.sync_for(follower, edit mirror, costs)
  } else {
    array.sync(edit mirror, costs)
  }
}

pub type Call = take_changes(Costs) | sync(Costs) | give_back(Changes) | reset | drop

// Makes a call on one round. The array's own can't be reset or dropped.
fn call(edit array: Array, round: Follower?, one_call: Call, edit mirror: Mirror<Int>) {
  claim array.only_affects(round, old array)
  claim every other: Mirror<Int> {
    if (old array).can_sync(other) { array.can_sync(other) }
  }

  {
    match one_call {
      :take_changes(costs) => _ = take_round(edit array, round, costs)
      :sync(costs) => sync(edit array, round, edit mirror, costs)
      :give_back(report) => give_back(edit array, round, report)
      :reset => if round is some(follower) { array.reset_follower(follower) }
      :drop => if round is some(follower) { array.drop_follower(follower) }
    }
  } catch _ {}
}

// Nothing that's done with one round changes the entries, or another round's report.
pub fn call_one_round(
  edit array: Array,
  round: Follower?,
  one_call: Call,
  edit mirror: Mirror<Int>,
  other: Follower?,
  costs: Costs,
) {
  claim array.values() == (old array).values() and keeps_every_key(array, old array)
  claim if other != round and (old array).rounds.has(other) {
    array.has_same_report(old array, other, costs)
  }

  call(edit array, round, one_call, edit mirror)
  proof if other != round and array.rounds.has(other) {
    array.reports_agree(old array, other, costs)
  }
}

// Nor does adding a follower.
pub fn add_follower(edit array: Array, other: Follower?, costs: Costs) -> Follower {
  claim array.values() == (old array).values() and keeps_every_key(array, old array)
  claim if (old array).rounds.has(other) { array.has_same_report(old array, other, costs) }

  follower = array.add_follower()
  proof if (old array).rounds.has(other) { array.reports_agree(old array, other, costs) }
  follower
}

pub type Reading = look | take_changes | sync

// A report is accepted by the round that it came from and by no other, however it was read, and
// whatever ranges it's been left with. `later` stands for the array after any further calls.
pub fn give_back_later(
  edit array: Array,
  round: Follower?,
  reading: Reading,
  edit mirror: Mirror<Int>,
  costs: Costs,
  ranges: List<Range>,
  edit later: Array,
  receiver: Follower?,
) {
  claim if (old array).rounds.has(round) {
    succeeds == (receiver == round and (old later).rounds.has(receiver))
  }

  claim if fails { identical(later, old later) }

  var report = match reading {
    :look => look(array, round, costs)
    :take_changes => take_round(edit array, round, costs)
    :sync => sync(edit array, round, edit mirror, costs)
  }

  report.ranges = ranges
  give_back(edit later, receiver, report)
}

// Any round accepts a report that's made by hand.
pub fn give_back_by_hand(edit array: Array, round: Follower?, size: Size, ranges: List<Range>) {
  claim succeeds == (old array).rounds.has(round)

  give_back(edit array, round, Changes { size, ranges })
}

pub type MirrorStep =
  | change(Edit)
  | add_follower
  | call(Follower?, Call)  // If this is a sync, it's of another mirror.
  | sync(Follower?, Costs)

// A mirror that's only used with one array matches it after a sync, with or without a follower,
// whatever rounds it missed or was synced through.
pub fn sync_after_any_rounds(
  edit array: Array,
  steps: [MirrorStep],
  round: Follower?,
  costs: Costs,
) -> Mirror<Int> fails FollowerError {
  claim if array.rounds.has(round) { succeeds and result.values() == array.values() }
  claim terminates

  var mirror = Mirror<Int>.new(), another = Mirror<Int>.new()
  for step in steps {
    invariant array.can_sync(mirror)

    match step {
      :change(one_edit) => apply(edit array, one_edit)
      :add_follower => _ = array.add_follower()
      :call(its_round, one_call) => call(edit array, its_round, one_call, edit another)
      :sync(its_round, its_costs) => sync(edit array, its_round, edit mirror, its_costs) catch _ {}
    }
  }

  sync(edit array, round, edit mirror, costs)
  mirror
}

// Any mirror that matches the array, even one that came from another, is kept right for a round.
// After any edits, it's only wrong inside the ranges of a look, which this returns. A sync then
// makes it match, and leaves nothing to report.
pub fn look_then_sync(
  edit array: Array,
  round: Follower?,
  edit mirror: Mirror<Int>,
  edits: [Edit],
  costs: Costs,
) -> List<Range> fails FollowerError {
  spec was_ready = (old mirror).values() == (old array).values()
    or (old array).is_tracking_in(round, (old mirror).values())
  claim succeeds == (old array).rounds.has(round)
  claim if succeeds and was_ready {
    mirror.values() == array.values() and every index, value in array.values() {
      result.any(range => range.start <= index < range.end)
        or (old mirror).values().get(index) == value
    }
  }

  claim if look(array, round, costs) returns left { left.ranges.is_empty() }
  claim terminates

  for one_edit in edits {
    invariant array.keeps_rounds(old array)

    // The mirror is only ever wrong at indexes that count as changed.
    invariant if was_ready and array.rounds.has(round) {
      array.is_tracking_in(round, mirror.values())
    }

    apply(edit array, one_edit)
  }

  report = look(array, round, costs)
  sync(edit array, round, edit mirror, costs)
  report.ranges
}

pub type UploadStep =
  | change(Edit)
  | upload(Costs)
  | fail_to_upload(Costs, Size)  // It stops after this many ranges, and its report is held.
  | give_back_held(Size)
  | replace_buffer(List<Int>)  // The follower is then reset.
  | add_follower
  | call_another(Follower?, Call)

// If every report of a round is uploaded or given back, in any mix with edits and with calls on the
// other rounds, then its buffer matches the array after the next good upload. The buffer has to
// match at first, unless the round is a new or reset follower's.
pub fn upload_or_give_back(
  edit array: Array,
  round: Follower?,
  edit buffer: List<Int>,
  steps: [UploadStep],
  costs: Costs,
) fails FollowerError | ReportError {
  spec was_ready = (old array).rounds.has(round)
    and (old buffer == (old array).values() or (old array).is_all_changed_in(round))
  claim if was_ready { succeeds and buffer == array.values() }
  claim terminates

  var held = List<Changes>()
  for step in steps {
    // No step loses track of a place where the buffer is wrong.
    invariant if was_ready { is_accounted_for(array, round, buffer, held) }

    take_step(edit array, round, edit buffer, edit held, step)
  }

  for done, report in held {
    invariant if was_ready { is_accounted_for(array, round, buffer, held[done..]) }

    give_back(edit array, round, report)
  }

  take_and_upload(edit array, round, edit buffer, costs)
}

fn take_step(
  edit array: Array,
  round: Follower?,
  edit buffer: List<Int>,
  edit held: List<Changes>,
  step: UploadStep,
) fails FollowerError | ReportError {
  claim if is_accounted_for(old array, round, old buffer, old held) {
    succeeds and is_accounted_for(array, round, buffer, held)
  }

  match step {
    :change(one_edit) => apply(edit array, one_edit)
    :upload(costs) => take_and_upload(edit array, round, edit buffer, costs)
    :fail_to_upload(costs, count) => {
      report = take_round(edit array, round, costs)
      upload(array.values(), report.ranges.first_items(count), edit buffer)
      held.push(report)
    }
    :give_back_held(at) => if at < held.size { give_back(edit array, round, held.remove(at)) }
    :replace_buffer(another) => if round is some(follower) {
      buffer = another
      array.reset_follower(follower)
    }
    :add_follower => _ = array.add_follower()
    :call_another(other, one_call) => {
      var mirror = Mirror<Int>.new()
      if other != round { call(edit array, other, one_call, edit mirror) }
    }
  }
}

fn take_and_upload(edit array: Array, round: Follower?, edit buffer: List<Int>, costs: Costs)
    fails FollowerError {
  report = take_round(edit array, round, costs)
  upload(array.values(), report.ranges, edit buffer)
}

fn upload(values: [Int], ranges: [Range], edit buffer: List<Int>) {
  proved require every range in ranges { range.end <= values.size }
  claim buffer.size == values.size
  claim every index, value in values {
    if copies.covers(ranges, index) or (old buffer).get(index) == value { buffer[index] == value }
  }

  buffer.truncate(values.size)
  buffer.grow_to(values.size, 0)
  for range in ranges { copies.copy_range(values, range, edit buffer) }
}

// Wherever the buffer is wrong, the index counts as changed or is in a report that's being held,
// and every held report is this round's.
spec fn is_accounted_for(array: Array, round: Follower?, buffer: [Int], held: [Changes]) -> Bool {
  array.rounds.has(round)
    and (every report in held { report.is_from(round) })
    and every index, value in array.values() {
      buffer.get(index) == value
        or array.is_changed_in(round, index)
        or any report in held { copies.covers(report.ranges, index) }
    }
}

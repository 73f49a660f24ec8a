// The law that a buffer of the caller's own catches up.

part of proved

// If every report of a round is uploaded or given back, in any mix with edits and with calls on the
// other rounds, then its buffer matches the array after the next good upload. The buffer has to
// match at first, unless the round is a new or reset follower's.
pub fn upload_or_give_back(
  edit array: Array,
  round: Follower?,
  edit buffer: List<Int>,
  steps: [UploadStep],
  costs: Costs,
) fails FollowerError | ReportError {
  spec was_ready = (old array).rounds.has(round)
    and (old buffer == (old array).values() or (old array).is_all_changed_in(round))
  claim if was_ready { succeeds and buffer == array.values() }
  claim terminates

  var held = List<Changes>()
  for step in steps {
    // No step loses track of a place where the buffer is wrong.
    invariant if was_ready { is_accounted_for(array, round, buffer, held) }

    take_step(edit array, round, edit buffer, edit held, step)
  }

  for done, report in held {
    invariant if was_ready { is_accounted_for(array, round, buffer, held[done..]) }

    give_back(edit array, round, report)
  }

  take_and_upload(edit array, round, edit buffer, costs)
}

// The rest of this file only serves the law.

pub type UploadStep =
  | change(Edit)
  | upload(Costs)
  | fail_to_upload(Costs, Size)  // It stops after this many ranges, and its report is held.
  | give_back_held(Size)
  | replace_buffer(List<Int>)  // The follower is then reset.
  | add_follower
  | call_another(Follower?, Call)

fn take_step(
  edit array: Array,
  round: Follower?,
  edit buffer: List<Int>,
  edit held: List<Changes>,
  step: UploadStep,
) fails FollowerError | ReportError {
  claim if is_accounted_for(old array, round, old buffer, old held) {
    succeeds and is_accounted_for(array, round, buffer, held)
  }

  match step {
    :change(one_edit) => apply(edit array, one_edit)
    :upload(costs) => take_and_upload(edit array, round, edit buffer, costs)
    :fail_to_upload(costs, count) => {
      report = take_round(edit array, round, costs)
      upload(array.values(), report.ranges.first_items(count), edit buffer)
      held.push(report)
    }
    :give_back_held(at) => if at < held.size { give_back(edit array, round, held.remove(at)) }
    :replace_buffer(another) => if round is some(follower) {
      buffer = another
      array.reset_follower(follower)
    }
    :add_follower => _ = array.add_follower()
    :call_another(other, one_call) => {
      var mirror = Mirror<Int>.new()
      if other != round { call(edit array, other, one_call, edit mirror) }
    }
  }
}

fn take_and_upload(edit array: Array, round: Follower?, edit buffer: List<Int>, costs: Costs)
    fails FollowerError {
  report = take_round(edit array, round, costs)
  upload(array.values(), report.ranges, edit buffer)
}

fn upload(values: [Int], ranges: [Range], edit buffer: List<Int>) {
  proved require every range in ranges { range.end <= values.size }
  claim buffer.size == values.size
  claim every index, value in values {
    if copies.covers(ranges, index) or (old buffer).get(index) == value { buffer[index] == value }
  }

  buffer.truncate(values.size)
  buffer.grow_to(values.size, 0)
  for range in ranges { copies.copy_range(values, range, edit buffer) }
}

// Wherever the buffer is wrong, the index counts as changed or is in a report that's being held,
// and every held report is this round's.
spec fn is_accounted_for(array: Array, round: Follower?, buffer: [Int], held: [Changes]) -> Bool {
  array.rounds.has(round)
    and (every report in held { report.is_from(round) })
    and every index, value in array.values() {
      buffer.get(index) == value
        or array.is_changed_in(round, index)
        or any report in held { copies.covers(report.ranges, index) }
    }
}

// Laws that a mirror catches up.

part of proved

// A mirror that's only used with one array matches it after a sync, with or without a follower,
// whatever rounds it missed or was synced through.
pub fn sync_after_any_rounds(
  edit array: Array,
  steps: [MirrorStep],
  round: Follower?,
  costs: Costs,
) -> Mirror<Int> fails FollowerError {
  claim if array.rounds.has(round) { succeeds and result.values() == array.values() }
  claim terminates

  var mirror = Mirror<Int>.new(), another = Mirror<Int>.new()
  for step in steps {
    invariant array.can_sync(mirror)

    match step {
      :change(one_edit) => apply(edit array, one_edit)
      :add_follower => _ = array.add_follower()
      :call(its_round, one_call) => call(edit array, its_round, one_call, edit another)
      :sync(its_round, its_costs) => sync(edit array, its_round, edit mirror, its_costs) catch _ {}
    }
  }

  sync(edit array, round, edit mirror, costs)
  mirror
}

// Any mirror that matches the array, even one that came from another, is kept right for a round.
// After any edits, it's only wrong inside the ranges of a look, which this returns. A sync then
// makes it match, and leaves nothing to report.
pub fn look_then_sync(
  edit array: Array,
  round: Follower?,
  edit mirror: Mirror<Int>,
  edits: [Edit],
  costs: Costs,
) -> List<Range> fails FollowerError {
  spec was_ready = (old mirror).values() == (old array).values()
    or (old array).is_tracking_in(round, (old mirror).values())
  claim succeeds == (old array).rounds.has(round)
  claim if succeeds and was_ready {
    mirror.values() == array.values() and every index, value in array.values() {
      result.any(range => range.start <= index < range.end)
        or (old mirror).values().get(index) == value
    }
  }

  claim if look(array, round, costs) returns left { left.ranges.is_empty() }
  claim terminates

  for one_edit in edits {
    invariant array.keeps_rounds(old array)

    // The mirror is only ever wrong at indexes that count as changed.
    invariant if was_ready and array.rounds.has(round) {
      array.is_tracking_in(round, mirror.values())
    }

    apply(edit array, one_edit)
  }

  report = look(array, round, costs)
  sync(edit array, round, edit mirror, costs)
  report.ranges
}

// The rest of this file only serves the laws.

pub type MirrorStep =
  | change(Edit)
  | add_follower
  | call(Follower?, Call)  // If this is a sync, it's of another mirror.
  | sync(Follower?, Costs)

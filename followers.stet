// The calls that add, reset and drop followers, each of which has a round of its own. The `_for`
// calls on those rounds are in reports.stet and mirrors.stet.

part of sectioned

// A handle to one of an array's followers, which can be copied and kept. Use it with just that
// array, since it can't tell one from another.
pub type Follower = rounds.Follower

pub type FollowerError = | dropped

FollowerError is Shown {
  fn text(self) -> Text { "the follower has been dropped" }
}

// Adds a follower, for one buffer. Every index in the array counts as changed for it.
pub fn SectionedArray.add_follower(edit self) -> Follower {
  claim not (old @rounds).has(result) and @is_all_changed_in(result)
  claim @only_affects(result, old self) and @rounds.has_new_version(old @rounds, result)
  claim never panics

  follower = @rounds.add()
  @rounds.mark(follower, 0, @size(), edit @fresh)
  follower
}

// Counts every index in the array as changed for a follower, whose buffer was lost or replaced.
pub fn SectionedArray.reset_follower(edit self, follower: Follower) fails FollowerError {
  claim if (old @rounds).has(follower) {
    succeeds and @is_all_changed_in(follower) and @only_affects(follower, old self)
  } else {
    fails :dropped and identical(self, old self)
  }

  claim never panics

  if not @rounds.has(follower) { fail :dropped }
  @rounds.mark(follower, 0, @size(), edit @fresh)
}

// Frees a follower. From then on, every call that's given its handle fails and changes nothing.
pub fn SectionedArray.drop_follower(edit self, follower: Follower) fails FollowerError {
  claim if (old @rounds).has(follower) {
    succeeds and not @rounds.has(follower) and @only_affects(follower, old self)
  } else {
    fails :dropped and identical(self, old self)
  }

  claim never panics

  if not @rounds.has(follower) { fail :dropped }
  @rounds.remove(follower)
}

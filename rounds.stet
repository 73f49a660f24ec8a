// The array's own round and its followers'. An edit only marks a change as fresh, once for all of
// them. When any round ends, the others come to owe the fresh changes.
//
// A round is named by a `Follower?`, where none is the array's own.

import idmap { Id, IdMap }
import ./marks { Marks }

pub type Follower { id: Id<Round> }

Follower is Equal

internal type Version = Int where it >= 1

// It would take centuries to get this far. If an array did, each round would come to stay at this
// version, and its mirrors would be copied whole. So no call has to panic, and no mirror is ever
// left wrong.
internal const last_version = Int.max_value()

type Round {
  // What the round has to report, besides the fresh changes.
  owed: Marks,

  // This goes up whenever the round ends with changes, to a number that no other round has had. So
  // a mirror that has this version was last synced through this round, and has missed nothing.
  version: Version,
}

internal type Rounds {
  own: Round,

  // An IdMap reuses a dropped follower's room, but never its id.
  followers: IdMap<Round>,

  // The last version that was given to any round.
  internal readonly newest: Version,
}
  claim every round: Follower? { @version_of(round) <= @newest }
  claim every a: Follower?, b: Follower? {
    if a != b and @has(a) and @version_of(a) == @version_of(b) { @version_of(a) == last_version }
  }

internal fn Rounds.new() -> Rounds {
  claim every index: Size { not result.owes(none, index) }

  Rounds { own: Round { owed: Marks.new(), version: 1 }, followers: IdMap.new(), newest: 1 }
}

internal fn Rounds.has(self, round: Follower?) -> Bool {
  if round is some(follower) { @followers.has(follower.id) } else { true }
}

fn Rounds.at(self, round: Follower?) -> edit Round {
  require @has(round)

  if round is some(follower) { @followers.at(follower.id) } else { @own }
}

internal fn Rounds.owed(self, round: Follower?) -> read Marks {
  proved require @has(round)
  claim every index: Size { result.has(index) == @owes(round, index) }

  @at(round).owed
}

internal fn Rounds.version(self, round: Follower?) -> Version {
  proved require @has(round)
  claim result == @version_of(round)

  @at(round).version
}

internal fn Rounds.add(edit self) -> Follower {
  claim not (old self).has(result) and @has(result) and @has_new_version(old self, result)
  claim @keeps_others(old self, result)

  version = @new_version()
  Follower { id: @followers.add(Round { owed: Marks.new(), version }) }
}

internal fn Rounds.remove(edit self, follower: Follower) {
  claim not @has(follower) and @keeps_others(old self, follower) and @newest == old @newest

  _ = @followers.remove(follower.id)
}

// Counts the indexes from `start` up to `end` as changed in one round.
internal fn Rounds.mark(edit self, round: Follower?, start: Size, end: Size, edit fresh: Marks) {
  proved require @has(round)
  claim @keeps_versions(old self)
  claim every other: Follower?, index: Size {
    if @has(other) {
      (fresh.has(index) or @owes(other, index))
        == ((old fresh).has(index)
          or (old self).owes(other, index)
          or (other == round and start <= index < end))
    }
  }

  // With no followers, `fresh` is the own round's alone. Using it leaves one set to read, not two.
  if @followers.size() == 0 {
    fresh.add_range(start, end)
  } else {
    @at(round).owed.add_range(start, end)
  }
}

// Ends a round. The others come to owe the fresh changes, and what this one owed moves into
// `fresh`, which then has all that it has to report.
internal fn Rounds.end(edit self, round: Follower?, edit fresh: Marks) {
  proved require @has(round)
  claim @keeps_versions(old self)
  claim every index: Size {
    fresh.has(index) == ((old fresh).has(index) or (old self).owes(round, index))
  }

  claim every other: Follower?, index: Size {
    @owes(other, index)
      == (@has(other)
        and other != round
        and ((old self).owes(other, index) or (old fresh).has(index)))
  }

  if @followers.size() > 0 {
    used_words = fresh.used_words()
    @own.owed.add_words(fresh, used_words)
    @followers.each((_, edit follower) => follower.owed.add_words(fresh, used_words))
  }

  edit owed = @at(round).owed
  fresh.add_all(owed)
  owed.clear()
}

internal fn Rounds.raise_version(edit self, round: Follower?) {
  proved require @has(round)
  claim @has_new_version(old self, round) and @keeps_others(old self, round)
  claim every index: Size { @owes(round, index) == (old self).owes(round, index) }

  version = @new_version()
  @at(round).version = version
}

fn Rounds.new_version(edit self) -> Version {
  if @newest < last_version { @newest += 1 }
  @newest
}

// The claims above are written in terms of these definitions.

// The round has to report the index, whether or not it's fresh.
internal spec fn Rounds.owes(self, round: Follower?, index: Int) -> Bool {
  @has(round) and @at(round).owed.has(index)
}

// The round's version, or 0 if there's no such round.
internal spec fn Rounds.version_of(self, round: Follower?) -> Int {
  if @has(round) { @at(round).version } else { 0 }
}

internal spec fn Rounds.has_new_version(self, before: Rounds, round: Follower?) -> Bool {
  @version_of(round) == @newest and @newest == min(before.newest + 1, last_version)
}

// No round has come or gone, and each has the version that it had.
internal spec fn Rounds.keeps_versions(self, before: Rounds) -> Bool {
  @newest == before.newest and every round: Follower? {
    @has(round) == before.has(round) and @version_of(round) == before.version_of(round)
  }
}

spec fn Rounds.keeps_others(self, before: Rounds, round: Follower?) -> Bool {
  every other: Follower? {
    if other != round {
      @has(other) == before.has(other)
        and @version_of(other) == before.version_of(other)
        and every index: Size { @owes(other, index) == before.owes(other, index) }
    }
  }
}

// The array's own round and its followers'. An edit only marks a change as fresh, once for all of
// them. When any round ends, the fresh changes are handed to the others.
//
// A round is named by a `Follower?`, where none is the array's own.

import idmap { Id, IdMap }
import ./marks { Marks }

pub type Follower { id: Id<Round> }

Follower is Equal

internal type Version = Int where it >= 1

// It would take centuries to get this far. If an array did, each round would come to stay at this
// version, and its mirrors would be copied whole. So no call has to panic, and no mirror is ever
// left wrong.
internal const last_version = Int.max_value()

type Round {
  // What the round has to report, besides the fresh changes.
  marks: Marks,

  // This goes up whenever the round ends with changes, to a number that no other round has had. So
  // a mirror that has this version was last synced through this round, and has missed nothing.
  version: Version,
}

internal type Rounds {
  own: Round,

  // An IdMap reuses a dropped follower's room, but never its id.
  followers: IdMap<Round>,

  // The last version that was given to any round.
  internal readonly newest: Version,
}

internal fn Rounds.new() -> Rounds {
  Rounds { own: Round { marks: Marks.new(), version: 1 }, followers: IdMap.new(), newest: 1 }
}

internal fn Rounds.has(self, round: Follower?) -> Bool {
  if round is some(follower) { @followers.has(follower.id) } else { true }
}

fn Rounds.at(self, round: Follower?) -> edit Round {
  require @has(round)

  if round is some(follower) { @followers.at(follower.id) } else { @own }
}

internal fn Rounds.marks(self, round: Follower?) -> read Marks {
  proved require @has(round)

  @at(round).marks
}

internal fn Rounds.version(self, round: Follower?) -> Version {
  proved require @has(round)

  @at(round).version
}

internal fn Rounds.add(edit self) -> Follower {
  version = @new_version()
  Follower { id: @followers.add(Round { marks: Marks.new(), version }) }
}

internal fn Rounds.remove(edit self, follower: Follower) { _ = @followers.remove(follower.id) }

// Counts the indexes from `start` up to `end` as changed in one round.
internal fn Rounds.mark(edit self, round: Follower?, start: Size, end: Size, edit fresh: Marks) {
  proved require @has(round)

  // With no followers, `fresh` is the own round's alone. Using it leaves one set to read, not two.
  if @followers.size() == 0 {
    fresh.add_range(start, end)
  } else {
    @at(round).marks.add_range(start, end)
  }
}

// Ends a round. The others take in the fresh changes, and this one's marks move into `fresh`, which
// then has all that it has to report.
internal fn Rounds.end(edit self, round: Follower?, edit fresh: Marks) {
  proved require @has(round)

  if @followers.size() > 0 {
    used_words = fresh.used_words()
    @own.marks.add_words(fresh, used_words)
    @followers.each((_, edit follower) => follower.marks.add_words(fresh, used_words))
  }

  edit marks = @at(round).marks
  fresh.add_all(marks)
  marks.clear()
}

internal fn Rounds.raise_version(edit self, round: Follower?) {
  proved require @has(round)

  version = @new_version()
  @at(round).version = version
}

fn Rounds.new_version(edit self) -> Version {
  if @newest < last_version { @newest += 1 }
  @newest
}

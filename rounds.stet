// What the array's round has to report, besides the fresh changes that edits have marked.

import ./marks { Marks }

internal type Version = Int where it >= 1

// It would take centuries to get this far. If an array did, it would stay at this version, and
// every mirror would be copied whole. So no call has to panic, and no mirror is ever left wrong.
internal const last_version = Int.max_value()

internal data Round {
  marks: Marks,

  // This goes up whenever the round ends with changes, so a mirror can tell that it missed some.
  version: Version,
}

internal data Rounds { own: Round }

internal fn Rounds.new() -> Rounds { Rounds { own: Round { marks: Marks.new(), version: 1 } } }

internal fn Rounds.mark(edit self, start: Size, end: Size) { @own.marks.add_range(start, end) }

// Ends the round, and moves its marks into `fresh`, which then has all that it has to report.
internal fn Rounds.end(edit self, edit fresh: Marks) {
  fresh.add_all(@own.marks)
  @own.marks.clear()
}

internal fn Rounds.raise_version(edit self) {
  if @own.version < last_version { @own.version += 1 }
}

// Laws about several calls, as functions that make them. This module is only here for its claims.
// Each part begins with its laws, which are its `pub` functions, and "What's proved" in README.md
// names them. A round is a follower's, or the array's own if it's none.

// This covers the package's modules too. In sectioned.stet, it would also make each user's release
// prove their guards again for its own types, and be rejected if it couldn't.
must not panic

part laws/edits, laws/rounds, laws/buffers, laws/mirrors

import ./copies
import ./sectioned {
  Changes, Costs, Follower, FollowerError, KeyError, Mirror, Range, ReportError, SectionedArray,
}

type Array = SectionedArray<Int, Int, Int>

// Lemmas about an array's reports and its record of changes.

part of sectioned

// No other ranges that cover the changes cost less than the reported ones. As a claim of `changes`,
// this would be part of a user's release that relies on those, where Stet couldn't prove it.
pub proof fn SectionedArray.reports_the_cheapest(self, round: Follower?, costs: Costs) {
  require @rounds.has(round)
  claim copies.has_no_cheaper_cover(@report(round, costs).ranges, @changed(round), @size(), costs)

  copies.no_cover_is_cheaper(@report(round, costs).ranges, @changed(round), @size(), costs)
}

// A round has the same report wherever the same indexes count as changed in it.
internal proof fn SectionedArray.reports_agree(
  self,
  other: SectionedArray<K, C, V>,
  round: Follower?,
  costs: Costs,
) {
  require @rounds.has(round), other.rounds.has(round), @size() == other.size()
  require every index in 0..@size() {
    @is_changed_in(round, index) == other.is_changed_in(round, index)
  }

  claim @report(round, costs) == other.report(round, costs)

  copies.plans_agree(
    @report(round, costs).ranges,
    @changed(round),
    other.report(round, costs).ranges,
    other.changed(round),
    @size(),
    costs,
  )
}

// Every index is some key's, so if only moves change values, recording the moves is enough.
proof fn SectionedArray.moves_are_the_changes(self, before: SectionedArray<K, C, V>) {
  require @records_just_moves(before)
  require every key: K {
    if @entries.place(key) == before.entries.place(key) {
      identical(@entries.value(key), before.entries.value(key))
    }
  }

  claim @records_changes(before)

  prove every index, value in @entries.values {
    @sections.is_fresh(@fresh, index)
      or (not before.sections.is_fresh(before.fresh, index)
        and identical(some(value), before.entries.values.get(index)))
  } by {
    prove @entries.place(@entries.key_at(index)) == index
  }
}

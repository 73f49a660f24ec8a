# Notes

## Open questions
None.

## Rules that must always hold
README.md explains the words round, report, mirror and follower.

1. Each category is one slice with no holes, and the slices are in the categories' order.
2. Every key finds its own value, in the category that an insert, a recategorize or a rename last
   gave it. A sort or a rename changes no value. An edit in place changes only the values that were
   lent, and no key's index or category.
3. An `insert`, `remove` or `recategorize` moves at most one other entry per section, and that entry
   was at the section's edge.
4. A rename keeps the renamed entries in order among themselves, and leaves entries where they are
   whenever that and rule 1 allow.
5. Every copy catches up, whatever edits, restores and calls on other rounds came between. A mirror
   matches its array after each sync, whatever rounds it missed. A buffer that matched when its
   round began matches again once the reported ranges are copied into it. If an upload fails and its
   report is given back, the buffer matches after the next good one.
6. An index that no edit touched stays out of a round's report, unless it's in a gap that was
   joined, it was given back to that round, the array was restored, or the round is a new or reset
   follower's. A rename touches only the indexes that get another entry.
7. Nearby ranges are joined exactly when one larger copy is cheaper under the caller's costs.
8. A call on one round changes neither the entries nor another round's report. One round's report is
   never accepted by another round of that array, even after it's copied or trimmed: the call fails
   and changes nothing.
9. A rename or a restore never fails, and ends no round. A rename puts no mirror behind.
10. Any use of a dropped follower's handle fails and changes nothing, however many are added later.
    A restore never adds, drops or revives a follower.
11. An edit takes about as long however many followers there are. One that's never taken doesn't use
    more and more memory, and dropped ones don't pile up.
12. A rename to an unused category that passes no section takes about as long however many
    categories there are.

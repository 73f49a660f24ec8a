# Notes

## Open questions
None.

## Rules that must always hold
1. Each category is one slice with no holes, and the slices are in the categories' order.
2. Every key finds its own value, in the category that I gave it.
3. An `insert`, `remove` or `recategorize` moves at most one other entry per section, and that entry
   was at the section's edge.
4. Copying only the reported ranges into a buffer that matched when the round began makes it match
   the array again.
5. Nearby ranges are joined exactly when one larger copy is cheaper under my costs.
6. An index that no edit touched stays out of a round's changes, unless it's in a gap that its report
   joined, I gave it back to that round, the array was restored, or the round is a new or reset
   follower's.
7. Editing a value or a section in place leaves the other values alone, and every key's index and
   category.
8. If I upload or give back every report, in any mix with edits, then after my next good upload my
   buffer matches the array. That holds for the array's own reports and for each follower's, whatever
   was done with the others.
9. After a sync, with or without a follower, that mirror matches its array, whatever rounds it missed.
10. Sorting never changes any key's value or category.
11. Nothing that I do with one follower changes the entries, another follower's report, or the
    array's own. Ending the array's own round, or giving back to it, changes no follower's report.
12. Any use of a dropped follower's handle fails and changes nothing, however many I add later.
13. An edit takes about as long however many followers there are. One that I never take doesn't use
    more and more memory, and dropped ones don't pile up.
14. After a rename, every key has the value that it had. Those of the old category have the new one,
    and no other key's category changes.
15. The renamed entries are in the same order among themselves as before.
16. A rename never fails, and leaves entries where they are whenever rules 1 and 15 allow. It makes
    no index count as changed that keeps its entry, ends no round, and puts no mirror behind.
17. After a restore, each buffer matches the array after its next good upload, and each mirror after
    its next sync.
18. A restore never fails, ends no round, and never adds, drops or revives a follower.
19. One round's report is never accepted by another round of that array, even after it's copied or
    trimmed. The call fails and changes nothing.
20. A rename to an unused category that passes no section takes about as long however many
    categories there are.

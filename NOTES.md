# Notes

## Open questions
None.

## Rules that must always hold
1. Each category is one slice with no holes, and the slices are in the categories' order.
2. Every key finds its own value, in the category that I gave it.
3. An `insert`, `remove` or `recategorize` moves at most one other entry per section, and that entry
   was at the section's edge.
4. Copying only the reported ranges into a buffer that matched when the round began makes it match
   the array again.
5. Nearby ranges are joined exactly when one larger copy is cheaper under my costs.
6. An index that no edit touched stays out of the changes, unless it's in a gap that was joined, or
   in a report that I gave back.
7. Editing a value or a section in place leaves the other values alone, and every key's index and
   category.
8. If I upload or give back every report, in any mix with edits, then after my next good upload my
   buffer matches the array.
9. After `sync`, that mirror matches its array, whatever rounds it missed.
10. Sorting never changes any key's value or category.

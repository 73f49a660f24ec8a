# Reviews

## 2027-01-09, at 41e0f60
**No bug found.** Everything was run from a separate program that imports the package.

### What I tried
- About 1.4 million random calls against a model of my own, in an optimized build: every edit, sorts with many ties, renames, four rounds with mirrors, resets, drops, and failed uploads that leave garbage. Costs ran from 0 to the largest Int. Each edit's moves and each take's ranges were checked.
- Those calls with odd types: the least and greatest Int categories, empty and non-ASCII texts, `()`, Bools, bytes, lists, optionals, Decimals, records and 67-byte values. Values that can't be copied had a sort, renames and a removal.
- Uploads that run late from a copy while edits go on, some of which fail. Also a hand-made report with ranges far past the end, and a sort by tuples with NaNs and both zeros.
- Size and speed: 10 million values sorted (tied, random and reversed) and renamed into the opposite order, a million followers added and dropped, and millions of keys that might hash badly. None took more than 2 s.

### For the owner to decide
README.md names each of these, so none counts as a bug. The first four give wrong data with no error. In those, `a` has keys 0, 1 and 2 in one category, with the values [0, 10, 20].

1. **An undo can leave a mirror wrong.** Sync a mirror, save a copy of `a`, set key 0 to 99, sync, and put the copy back. Take the changes, set key 2 to 21, take them again, and sync. The array is [0, 10, 21], and the mirror is [99, 10, 20]. Likewise, a handle that was added and dropped after the copy was saved is equal to the next one that's added after the undo. Should an undo be supported, or detected?
2. **Another array's mirror or handle is accepted.** Sync one mirror with `a`, and one with `b`, which has [7, 8, 9]. `b.sync` with `a`'s mirror then copies nothing, and leaves it at [0, 10, 20]. If each array has one follower, `b.take_changes_for` with `a`'s handle takes the report of `b`'s follower, whose own take is then empty. Should those be refused?
3. **Reordering a lent section gives keys one another's values.** After reversing the slice from `a.edit_section`, `get(0)` is 20. That's an easy way to break "every key finds its own value". Is the warning enough?
4. **Uploads that land out of order lose an edit.** Take a report and copy its values, set key 1 to 11, and take another. Upload the second and then the first. The buffer has [0, 10, 20], and nothing is left to report. The package can't see this, so is the warning enough?
5. **A sorted section can lose its order through an edit of another category.** With two values in category 10 and [20, 21, 22, 23, 24] in category 20, renaming 10 to 30 leaves that as [23, 24, 20, 21, 22]. Sort it, and an insert in category 5 leaves [21, 22, 23, 24, 20]. No call says which sections need sorting again. Is it enough to sort them all each frame?
6. **Loading very many categories in random order is slow.** A million values took 0.9 s in 1,000 categories, 12 s in 10,000 and 86 s in 100,000. In category order, each took under 0.1 s. That's the one swap for each section that SPEC.md allows. Is a call that loads many at once wanted?

# Reviews

## 2027-01-09, at 41e0f60
**No bug found.** Everything was run from a separate program that imports the package.

### What I tried
- About 1.4 million random calls against a model of my own, in an optimized build: every edit, sorts with many ties, renames, four rounds with mirrors, resets, drops, and failed uploads that leave garbage. Costs ran from 0 to the largest Int. Each edit's moves and each take's ranges were checked.
- Those calls with odd types: the least and greatest Int categories, empty and non-ASCII texts, `()`, Bools, bytes, lists, optionals, Decimals, records and 67-byte values. Values that can't be copied had a sort, renames and a removal.
- Uploads that run late from a copy while edits go on, some of which fail. Also a hand-made report with ranges far past the end, and a sort by tuples with NaNs and both zeros.
- Size and speed: 10 million values sorted (tied, random and reversed) and renamed into the opposite order, a million followers added and dropped, and millions of keys that might hash badly. None took more than 2 s.

### For the owner to decide
README.md names each of these, so none counts as a bug. The first four give wrong data with no error. In those, `a` has keys 0, 1 and 2 in one category, with the values [0, 10, 20].

1. **An undo can leave a mirror wrong.** Sync a mirror, save a copy of `a`, set key 0 to 99, sync, and put the copy back. Take the changes, set key 2 to 21, take them again, and sync. The array is [0, 10, 21], and the mirror is [99, 10, 20]. Likewise, a handle that was added and dropped after the copy was saved is equal to the next one that's added after the undo. Should an undo be supported, or detected?
2. **Another array's mirror or handle is accepted.** Sync one mirror with `a`, and one with `b`, which has [7, 8, 9]. `b.sync` with `a`'s mirror then copies nothing, and leaves it at [0, 10, 20]. If each array has one follower, `b.take_changes_for` with `a`'s handle takes the report of `b`'s follower, whose own take is then empty. Should those be refused?
3. **Reordering a lent section gives keys one another's values.** After reversing the slice from `a.edit_section`, `get(0)` is 20. That's an easy way to break "every key finds its own value". Is the warning enough?
4. **Uploads that land out of order lose an edit.** Take a report and copy its values, set key 1 to 11, and take another. Upload the second and then the first. The buffer has [0, 10, 20], and nothing is left to report. The package can't see this, so is the warning enough?
5. **A sorted section can lose its order through an edit of another category.** With two values in category 10 and [20, 21, 22, 23, 24] in category 20, renaming 10 to 30 leaves that as [23, 24, 20, 21, 22]. Sort it, and an insert in category 5 leaves [21, 22, 23, 24, 20]. No call says which sections need sorting again. Is it enough to sort them all each frame?
6. **Loading very many categories in random order is slow.** A million values took 0.9 s in 1,000 categories, 12 s in 10,000 and 86 s in 100,000. In category order, each took under 0.1 s. That's the one swap for each section that SPEC.md allows. Is a call that loads many at once wanted?

## 2027-01-09, at 99de088
**No bug found.** I looked where the review above didn't, from a separate program that imports the package.

### What I tried
The first three ran in a plain, an optimized, a JavaScript and a Wasm build.
- About 100,000 random calls against a model, with arguments borrowed from the array itself, as in `a.remove(a.key_at(i))` and `a.rename_category(a.categories()[s], a.categories()[t])`.
- More types: i128, integers near 2^53 and 2^63, texts that UTF-16 orders differently, dates, UUIDs, variant keys, `Box`, `Frozen`, optional and 40 KB values, and arrays inside an array.
- Sort keys that are random, count their calls, or are F32 NaNs, infinities and both zeros.
- Values with a cleanup. Each of 94,000 was released once and none early, and a panic in a sort key leaked none. Also eight tasks that share an array and a mirror.
- Seventeen ways to write without it counting as a change, such as through `section`, or through a lent slice after a take. The compiler refused them all.
- Long lives. Frames were no slower after a million followers were dropped, and 20 million passing keys, categories and followers used no more memory than 10,000. A load of 100 million values took 14 s and 4.9 GB.
- A user's `claim never panics`, for four more sets of types. Each was proved and released within 40 s.

### For the owner to decide
These are besides the six above. README.md's rules cover each, so none counts as a bug. The first three leave a buffer wrong with no error. `a` is as above, and starts with a buffer of your own that matches it.

7. **A mirror's `sync` takes your own buffer's changes.** Set key 1 to 11, sync a mirror and ignore the result, and then take the changes and upload them. The buffer stays [0, 10, 20]. A follower for each avoids that. Should `sync`'s result be harder to ignore?
8. **A report can be given back to the wrong round.** Keep the buffer through a follower. Set key 1 to 11, take the follower's report, and pass it to `give_back` in place of `give_back_for`. The follower's next report is empty, and the buffer stays [0, 10, 20]. Should a report know its round?
9. **A buffer that grows by being replaced loses its values.** Insert key 3 with 30. The report has size 4 and the range 3..4, so a new buffer of that size gets only the 30. That's the usual way to grow a GPU buffer. The first example says just "give it changes.size values". Should it say there that the old values have to be kept?
10. **Renumbering every category takes time for the square of their number.** With a million values, adding 5 to each category moved nothing, but took 0.04 s for 10,000 categories and 3.9 s for 100,000. Is that fast enough?

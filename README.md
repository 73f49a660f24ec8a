# sectioned

A keyed container that keeps each category's values in one unbroken slice of a single array, ready to process or upload in one go. Adding, removing or recategorizing a value shifts only the entries at the sections' edges. After a round of edits, it lists the ranges to copy to a mirror, such as a GPU buffer, and joins nearby ones when one larger copy is cheaper.

    Ember Y appears: copy 8..9, 16..17, 24..25
    |ember            |flame          |smoke          |
     a b c d e f g h Y j k l m n o p i r s t u v w x q
                     ^               ^               ^

That's a frame of demo/main.stet, which is a program to start from. Build it with `stet build demo/main.stet -o tmp/demo`, and run `tmp/demo`.

## Using it

In your project, run `stet add PATH/TO/THIS/FOLDER local/sectioned`.

```stet
import local/sectioned { Costs, Follower, Mirror, SectionedArray }

fn main() {
  // The types are those of a key, a category and a value.
  var heights = SectionedArray<Text, Text, Int>.new()
  heights.insert("oak", "tree", 20)
  heights.insert("elm", "tree", 25)
  heights.insert("hazel", "bush", 3)
  Console.print("{heights.values()} {heights.section("tree")}")  // [3, 25, 20] [25, 20]

  // Starting a copy costs as much as copying 16 values.
  costs = Costs { per_copy: 16, per_value: 1 }

  // The mirror's `sync` takes the array's own changes, so a buffer of your own needs a follower.
  var mirror = Mirror<Int>.new(), buffer = List<Int>()
  follower = heights.add_follower()
  heights.sync(edit mirror, costs)
  update_buffer(edit heights, follower, edit buffer, costs)
  Console.print("{mirror.values()} {buffer}")  // [3, 25, 20] [3, 25, 20]

  if edit heights.edit_value("hazel") is some(height) { height = 8 }
  heights.recategorize("hazel", "tree")
  heights.sync(edit mirror, costs)
  update_buffer(edit heights, follower, edit buffer, costs)
  Console.print("{mirror.values()} {buffer}")  // [8, 25, 20] [8, 25, 20]

  heights.insert("ash", "tree", 30)
  heights.sync(edit mirror, costs)
  update_buffer(edit heights, follower, edit buffer, costs)
  Console.print("{mirror.values()} {buffer}")  // [8, 25, 20, 30] [8, 25, 20, 30]
}

// For a buffer of your own, copy the ranges yourself.
fn update_buffer(
  edit heights: SectionedArray<Text, Text, Int>,
  follower: Follower,
  edit buffer: List<Int>,
  costs: Costs,
) {
  // This buffer grows by being replaced, as is usual on a GPU. That loses its old contents, so
  // reset its follower, which then reports every value. If your resize keeps them, skip the reset.
  if heights.size() > buffer.size {
    buffer = List.filled(heights.size(), 0)
    heights.reset_follower(follower)
  }

  changes = heights.take_changes_for(follower, costs)
  buffer.truncate(changes.size)
  for range in changes.ranges {
    buffer[range.start..range.end].copy_from(heights.values()[range.start..range.end])
  }
}
```

A category can be an integer, a text, a tuple such as `(layer, material)`, or any other ordered key. For a variant, pass `Int(kind)`. Sections come and go as they're needed, and the values inside one are in no particular order until you sort it.

| Call | What it does |
|-|-|
| `insert(key, category, value)` | Adds an entry, or fails with `:duplicate` and drops the value. |
| `remove(key)` | Takes the value out and returns it, or returns none. |
| `recategorize(key, category)` | Moves an entry to another section, or fails with `:missing`. |
| `rename_category(old_category, new_category)` | Gives all of a category's entries another category, and keeps their order. See "Renaming a category". |
| `edit_value(key)`, `edit_section(category)` | Lend values to be changed in place, and count them as changed. Keys stay with their indexes, so don't sort the slice: use `sort_section`. |
| `sort_section(category, sort_key)` | Sorts one section by what `sort_key` gives for each value, and moves each key with its value. |
| `restore(saved)` | Replaces the entries with a saved array's, and keeps the followers and mirrors. See "Undo and redo". |
| `has(key)`, `get(key)`, `category_of(key)`, `index_of(key)`, `key_at(index)` | Look up one entry. |
| `values()`, `size()`, `categories()`, `section(category)`, `range_of(category)` | Read the array or a section, without copying it. |
| `take_changes(costs)` | Returns the array's size and the ranges to copy, and starts a new round. |
| `changes(costs)` | Returns the same report, but alters nothing. |
| `give_back(report)` | Counts a report's ranges as changed again, after an upload that failed, or fails with `:wrong_round`. |
| `sync(edit mirror, costs)` | Makes a `Mirror` match the array, starts a new round, and returns what it copied. |
| `add_follower()` | Returns a `Follower`, which has a round of its own. See "Followers". |
| `Mirror.new()`, `mirror.values()` | Make an empty mirror, and read one as a slice, without copying it. |

A round's ranges suit a buffer that matched the array when the round began. For any other, such as one that lost its contents as it grew, copy all of `values()` or reset its follower. `sync` ends a round too, so if you keep both a mirror and a buffer of your own, give the buffer a follower, as above, or else upload or give back what `sync` returns as well. An index counts as changed once it's written to, even if it ends the round with its old value.

Copying n values is taken to cost `per_copy + n * per_value`, so two ranges are joined when `gap * per_value < per_copy`. For a GPU, `per_value` might be a value's size in bytes, and `per_copy` the bytes that could be sent in the time that one call takes.

### Sorting a section

`sprites.sort_section(category, sprite => sprite.depth)` puts the least depth first, and `-sprite.depth` would put it last. As with a List's `sort_by`, you can sort by a number, a text or a tuple, ties keep their present order, and a NaN goes last. Just the indexes that now hold another entry become changed. Other sections don't move, and a category with no values is left alone.

A sort may move every entry in its section. The limit of one moved entry per section is for `insert`, `remove` and `recategorize`, and those needn't keep the sorted order, even of a section that they only cross. So sort after a frame's edits, and before you take its changes.

### Renaming a category

After `sprites.rename_category(30, 35)`, every key that had category 30 has 35, and 30 has no values and can be used again. The renamed entries keep their order among themselves. If 35 already has values, those stay where they are, and the renamed ones join them at the nearer end. If 30 has no values, or the two are the same, nothing changes. A rename never fails.

If no category between the two has values, nothing moves and there's nothing new to upload. Otherwise the renamed entries have to pass those sections, and all of them move. In a section that they pass, just the entries whose indexes it no longer covers move, which is at most as many as were renamed. They go to its other end, so **a section that's passed may need sorting again.** Here a is renamed to c:

    a1 a2 | b1 b2 b3 b4 b5 | c1 c2
    b4 b5 b1 b2 b3 | a1 a2 c1 c2

Just the indexes that now hold another entry become changed. Changes that were waiting still wait, in every round. A rename ends no round, and puts no mirror behind.

### Undo and redo

Save with `saved = copy sprites`, and go back with `sprites.restore(saved)`. The array then has the saved keys, values and categories, at the saved indexes. It keeps its present followers and mirrors, and the saved array's followers and waiting changes don't matter. Every index counts as changed, in the array's own round and in each follower's, and no round ends. Reports from before the restore can still be given back.

The saved array may also be one that you built separately, such as the next level. It's moved in if you don't use it again, so this works for values that can't be copied. A restore never fails.

**Don't undo by assignment.** `sprites = saved` makes `sprites` another array, which knows nothing of what your buffers and mirrors have been sent since, and can leave them wrong with no error. Use `restore`.

### Mirrors

After `sync`, a mirror matches its array, however old it was. It's behind if a round ended without it, by `take_changes` or another mirror's `sync`, while some index of the array counted as changed. A new mirror has missed every round so far. One that's behind is copied whole, and `sync` returns one range over the whole array, or none if that's empty. Any other gets just this round's ranges. So if you sync two mirrors after each round of edits, the second is copied whole every time, unless you give each a follower.

**A mirror belongs to one array.** Using it with another isn't detected, and can leave it wrong with no error. A copy of an array is another array, and so is an earlier copy that you assign back. Give each a new mirror, or use `restore`.

### An upload that can fail

Take the report, and give it back if the upload fails. Read its values before the next edit, which may move them or shrink the array. So if the upload runs while you go on editing, have it work from a copy of them. Here the buffer has the array's own round to itself, and `upload` keeps its contents when it resizes it.

```stet
fn upload_changes(edit heights: SectionedArray<Text, Text, Int>, costs: Costs) {
  report = heights.take_changes(costs)
  parts = report.ranges.map(range => (range.start, copy heights.values()[range.start..range.end]))

  // From here on it's safe to edit. Those edits will be in the next report.
  upload(report.size, parts) catch _ { heights.give_back(report) }
}
```

Every index in the report's ranges that's still inside the array then counts as changed, joined gaps included. You can give reports back after further edits and rounds, in any order, and more than once. Once each one has been uploaded or given back, the next good upload makes your buffer match. Uploads have to reach the buffer in the order that their reports were taken, or older values would overwrite newer ones.

**A report belongs to the round that it came from,** by a look, a take or a sync, even after you copy it or trim its ranges. Giving it to any other round fails with `:wrong_round`, and changes nothing. A dropped handle fails with `:dropped` first. Any round accepts a report that you make by hand, as in `Changes { size, ranges }`. Another array's report isn't always detected: it may fail with `:wrong_round`, or be accepted.

Two reports are `==` if they have the same size and ranges, whatever their rounds. To save a report, or use it as a key, use those two fields.

### Followers

The calls above work on the array's own round. If you have several buffers, add a follower for each. Every follower has a round of its own, and an index that's changed counts for each of them until its changes are taken. Ending one round, or giving back to it, never alters another's report.

This has three buffers in flight, and updates one each frame:

```stet
fn grow(edit heights: SectionedArray<Text, Text, Int>, costs: Costs) {
  followers = List.filled_by(3, _ => heights.add_follower())
  var buffers = List.filled_by(3, _ => Mirror<Int>.new())
  for frame in 0..60 {
    if edit heights.edit_value("oak") is some(height) { height += 1 }

    // A buffer is copied whole on its first turn. After that it gets the last three frames' edits.
    turn = frame % 3
    heights.sync_for(followers[turn], edit buffers[turn], costs)
  }

  for follower in followers { heights.drop_follower(follower) }
}
```

| Call | What it does |
|-|-|
| `add_follower()` | Returns a handle that you can copy and keep. Every index in the array counts as changed for a new follower. |
| `take_changes_for(follower, costs)`, `changes_for(follower, costs)`, `give_back_for(follower, report)` | Do what the calls without `_for` do, on that follower's round. Use them for a buffer of your own. |
| `sync_for(follower, edit mirror, costs)` | Makes a `Mirror` match the array, ends that follower's round, and returns what it copied. |
| `reset_follower(follower)` | Counts every index as changed for it again, for when its buffer is lost or replaced. |
| `drop_follower(follower)` | Frees it. From then on, every call that's given its handle, this one included, fails with `:dropped` and changes nothing. |

A mirror gets just a follower's ranges if its last sync was through that follower, and none of that follower's rounds has since ended without it while some index counted as changed. Otherwise it's behind, and is copied whole. One that was last synced through a follower is behind for `sync` too.

**A handle belongs to one array,** as a mirror does. Using it with another doesn't panic, but isn't always detected: it may fail with `:dropped`, or act on one of that array's followers. An earlier copy that you assign back has the followers that it had then, and knows nothing of their later uploads. `restore` keeps the present ones.

## Speed

A lookup is one hash. If you pass a Str for a Text, or a slice for a List, it's copied first. An insert, a removal or a change of category also does one swap, with no hashing, for each section that it crosses. If it starts or empties a section, it shifts the table of the later ones too. A report reads a summary of a bit set, the set's words that have changes, and the bounds from the first that moved to the last. The set has a bit for each index that the array has ever had, and the summary has one for every 64. `changes` copies both first, and `take_changes` and `sync` don't. With Int keys, an entry takes about 32 bytes besides its value.

`sort_section` is a List's `sort_by` on the section's indexes, and then at most one swap for each entry. While it runs, it needs 8 bytes for each, besides what the sort needs. On values in random order, it took 1 to 1.5 times as long as `sort_by` on a List of them for up to 2 million, and 1.8 times for 40 million. A section that's already in order takes 2 to 4 ns for each value, with a number as the key.

`restore` copies the saved array if you use it again, which took 25 ms for a million values of 32 bytes. Without the copy it took 0.4 ms.

A rename to an unused category that passes no section is just two binary searches, so adding 5 to each of 100,000 categories took 4 ms. Any other takes time for each entry that it moves and for each section, and none for an entry that stays. It may need 8 bytes for each renamed entry while it runs. bench/rename.stet gave these times for a million values of 32 bytes:

| Sections | Renamed | Sections passed | To upload | Time |
|-:|-:|-:|-:|-:|
| 64 | 15,625 | 0 | 0 | under 1 µs |
| 63 | 15,625 | 1 | 31,250 | 0.15 ms |
| 63 | 15,625 | 62 | 984,375 | 9 ms |
| 100,001 | 900,000 | 0 | 0 | under 1 µs |
| 100,001 | 900,000 | 100,000 | 1,000,000 | 12 ms |

bench/main.stet gave these times for a million values of 32 bytes, with keys in random order:

| Sections | Insert | Recategorize | Remove | Recategorize 100, and sync |
|-:|-:|-:|-:|-:|
| 4 | 0.11 µs | 0.3 µs | 0.4 µs | 40 µs |
| 16 | 0.18 µs | 0.4 µs | 0.4 µs | 45 µs |
| 256 | 0.55 µs | 0.6 µs | 0.75 µs | 75 µs |

An edit takes the same time however many followers there are, since it's only recorded once. The next take or sync, of any round, hands the new changes to each follower, so drop those that you've finished with. A follower keeps a bit for each index that the array has ever had, whether or not you take it. Dropping it frees those, and the next one that's added uses the rest of its room. bench/followers.stet gave these times for a million values of 32 bytes, where a frame is five edits and one `sync_for`:

| Buffers in flight | Other followers, never taken | A frame |
|-:|-:|-:|
| 1 | 0 | 3 µs |
| 3 | 0 | 5 µs |
| 3 | 100 | 15 µs |
| 3 | 1,000 | 120 µs |

bench/scene.stet loads a renderer's scene of 64-byte values, runs its frames and unloads it. Every other frame makes 1,500 inserts, removals and changes of category, and 4,000 lookups and edits in place. Most of this time is spent waiting for memory:

| Values | Categories | Frames | Loading | The frames, with their syncs | Unloading |
|-:|-:|-:|-:|-:|-:|
| 1,000,000 | 64 | 2,000 | 0.3 s | 1.9 s | 0.65 s |
| 200,000 | 1,000 | 500 | 0.3 s | 0.9 s | 0.35 s |

## What's proved

These rules are proved for Int keys, categories, values and sort keys. The rules for a single call are mostly proved for the demo's and the benchmarks' types too. Other types run the same code, but nothing here proves it for them.

The entries:

- Each category is one slice with no holes, and the slices are in the categories' order.
- `insert`, `remove` and `recategorize` do what's asked, and every other key keeps its value and its category. They refuse only a duplicate or missing key, and then change nothing.
- Each of those moves at most one other entry per section, and that entry was the section's first or last.
- Writing through `edit_value` or `edit_section` changes only that key's or that section's values. Every key keeps its index and its category.
- `sort_section` changes no key's value or category, and moves nothing outside its section. It leaves the section in order, with ties in the order that they had.
- After `rename_category`, every key has the value that it had. Those of the old category have the new one, and no other key's category changes. The renamed entries keep their order among themselves. If the old category has no values, or the two are the same, nothing changes.
- A rename moves the renamed entries only if a category between the two has values. It moves any other entry only if its index now belongs to another category.
- After `restore`, the array has just the saved keys, values and categories, at the saved indexes.

The reports:

- An index counts as changed in a round only when one of these has happened since the round began, and it always does then:
  - An edit, a rename or a sort put another entry there.
  - `edit_value` or `edit_section` lent it.
  - It was in a report that was given back to that round.
  - That round's follower was added or reset.
  - The array was restored.
- Only a take or a sync ends a round. So a rename, a restore or a give-back forgets no change, and puts no mirror behind.
- A round's ranges are in order and don't touch, and each starts and ends at an index that counts as changed. A gap is joined exactly when that's cheaper, and no other ranges that cover the changes cost less.

Buffers, mirrors and followers:

- If a buffer matched when a round began, resizing it and copying only the reported ranges makes it match again. The resize has to keep what the buffer held.
- If each of a round's reports is uploaded or given back, its buffer matches after the next good upload, whatever edits, restores and calls on other rounds came between. A new or reset follower's buffer may start with anything in it. The proof covers uploads that finish, or stop between two ranges, before the next edit. It doesn't cover one that runs on from a copy while you edit.
- After `sync` or `sync_for`, a mirror matches its array, whatever rounds it missed or was synced through, and whatever was restored. It must never have been used with another array, and a copy that you assign back is another array.
- A sync returns either its round's ranges or the whole array, and overwrites nothing outside what it returns. Which of the two it chooses is only tested.
- Adding a follower, or any call on one round, changes neither the entries nor any other round's report.
- A restore never adds, drops or revives a follower.
- A call that's given a handle fails with `:dropped` exactly when the array has no such follower, as after a drop, and then changes nothing.
- A report from a look, a take or a sync is accepted by its own round and by no other, whatever ranges you leave in it. One that's made by hand is accepted by any round. A report that's refused changes nothing.

It's also proved that no call panics, even with another array's handle or mirror, unless memory runs out, your `sort_key` panics, or you break one of the rules under "What's checked at run time".

The proofs rely on the claims of Stet's `List`, `Set` and `IdMap`, and on its word that `sort_by` asks only for the keys of the list's own items. The claims are in sectioned.stet, followers.stet, rules.stet and proved.stet. Their terms are defined in rules.stet, rounds.stet and copies.stet.

## What's only tested

- The order that `insert`, `remove` and `recategorize` leave inside a section. tests/plain.tests compares every answer with a plain version's, and test/scene.sh checks the benchmark's answers at full size.
- Where the entries that a rename moves end up inside their sections, and how many they are. tests/plain.tests compares those too, and test/rename.sh counts them on a million values.
- A rename to an unused category that passes no section takes about as long however many categories there are. test/rename_cost.sh compares its times among few and among many.
- `sync` and `sync_for` find a mirror behind just when "Mirrors" and "Followers" say that it is, so that no other is copied whole. tests/plain.tests compares that too, and test/followers.sh checks it for buffers in flight on a million values.
- A dropped follower's handle goes on failing, however many are added later. Stet's `IdMap` promises that, but not in a claim.
- The order of a sort by floats, texts or tuples. test/large_edits_and_sort.sh checks a sort of 250,000 values against a List's.
- Other types, such as Text keys, tuple categories and values that can't be copied, and that every call takes a Str for a Text, or a slice for a List.
- The examples above compile, the first prints what it says, and its `update_buffer` keeps a buffer right through any edits and syncs. test/readme.sh checks those.
- `stet check -v` shows a program that imports the package no unproved guard inside it, and such a program can be released without proving anything for its own types. test/user_sees_no_guards.sh and test/user_releases_without_proofs.sh check those.

The times and the memory under "Speed" were measured by hand, and nothing checks them.

## What's checked at run time

An index that's out of range for `key_at`, or a negative cost, panics. An array has room for 2^32 - 1 entries, as a `Set` does, and as many followers at once, and the proofs count going past that as running out of memory. A build also keeps the package's own tests of its indexes, which `stet add` counts as unproved guards. The proofs show that none of those can fail, for the types under "What's proved".

Stet refuses a program that says `must not panic` and calls this package, since that line doesn't use the package's claims. Put `claim never panics` on your own function instead, as test/user/never_panics.stet.txt does. Your release then proves it for your types, unless your key or category is a recursive type.

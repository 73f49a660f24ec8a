# sectioned

This package is for drawing and simulation code that wants all the items of one kind to sit together, ready to process or upload in one go. A `SectionedArray` finds values by key, and keeps each category's values in one unbroken slice of a single array. That slice is the category's *section*. Adding, removing or recategorizing a value shifts only the entries at the sections' edges. The array then tells you which ranges to copy to bring a buffer, such as one on a GPU, up to date.

    Ember Y appears: copy 8..9, 16..17, 24..25
    |ember            |flame          |smoke          |
     a b c d e f g h Y j k l m n o p i r s t u v w x q
                     ^               ^               ^

That's a frame of demo/main.stet, which is a program to start from. Build it with `stet build demo/main.stet -o tmp/demo`, and run `tmp/demo`.

## Four words

- A **round** is the time from one update of a buffer to the next. During it, the array notes which indexes change. Taking those changes ends the round and starts another.
- A **report** is what you get when you take them. Its type is `Changes`, and it has the array's size and the ranges to copy. If the copying fails, you *give it back*, and those ranges count as changed again.
- A **follower** stands for one buffer, and has rounds of its own, so that updating one buffer doesn't use up another's changes. The array also has its *own round*, which needs no follower.
- A **mirror** is a ready-made buffer in memory. To *sync* it is to take a round's report and have the package do the copying.

## Keeping a buffer up to date

In your project, run `stet add PATH/TO/THIS/FOLDER local/sectioned`. This program then keeps a buffer of its own right as the array changes and grows.

```stet
import local/sectioned { Costs, Follower, SectionedArray }

fn main() {
  // The types are those of a key, a category and a value.
  var heights = SectionedArray<Text, Text, Int>.new()
  heights.insert("oak", "tree", 20)
  heights.insert("elm", "tree", 25)
  heights.insert("hazel", "bush", 3)
  Console.print("{heights.values()} {heights.section("tree")}")  // [3, 25, 20] [25, 20]

  // Starting a copy costs as much as copying 16 values.
  costs = Costs { per_copy: 16, per_value: 1 }

  // A new follower's first report covers the whole array.
  var buffer = List<Int>()
  follower = heights.add_follower()
  update_buffer(edit heights, follower, edit buffer, costs)
  Console.print("{buffer}")  // [3, 25, 20]

  if edit heights.edit_value("hazel") is some(height) { height = 8 }
  heights.recategorize("hazel", "tree")
  update_buffer(edit heights, follower, edit buffer, costs)
  Console.print("{buffer}")  // [8, 25, 20]

  heights.insert("ash", "tree", 30)
  update_buffer(edit heights, follower, edit buffer, costs)
  Console.print("{buffer}")  // [8, 25, 20, 30]
}

fn update_buffer(
  edit heights: SectionedArray<Text, Text, Int>,
  follower: Follower,
  edit buffer: List<Int>,
  costs: Costs,
) {
  // This buffer grows by being replaced, as is usual on a GPU. That loses its old contents, so
  // reset its follower, which then reports every value. If your resize keeps them, skip the reset.
  if heights.size() > buffer.size {
    buffer = List.filled(heights.size(), 0)
    heights.reset_follower(follower)
  }

  report = heights.take_changes_for(follower, costs)
  buffer.truncate(report.size)
  for range in report.ranges {
    buffer[range.start..range.end].copy_from(heights.values()[range.start..range.end])
  }
}
```

Copying n values is taken to cost `per_copy + n * per_value`, so a report joins two ranges when `gap * per_value < per_copy`. For a GPU, `per_value` might be a value's size in bytes, and `per_copy` the bytes that could be sent in the time that one call takes.

## Mistakes that give wrong data with no error

The package can't catch these for you.

- **Don't copy just the ranges into a buffer that has lost its contents,** as one may when it grows. They only suit a buffer that matched when the round began. Reset its follower, as above, or copy all of `values()`.
- **Don't let two buffers share a round.** A take or a sync uses up that round's changes, so syncing a mirror can leave your own buffer without them. Give each a follower, or else upload or give back what the sync returns as well.
- **Read a report's values before the next edit,** which may move them or shrink the array. If an upload runs while you go on editing, have it work from a copy.
- **Make uploads land in the order that their reports were taken,** or older values will overwrite newer ones. If one fails, give its report back.
- **Don't reorder the slice that `edit_section` lends.** Keys stay with their indexes, so they would get one another's values. Use `sort_section`.
- **Don't expect a section to stay sorted.** An insert, a removal, a recategorize or a rename can reorder any section that it crosses, even one of another category, and no call says which. Sort after a frame's edits, and before you take its changes.
- **Don't undo by assignment.** After `sprites = saved`, the array knows nothing of what your buffers and mirrors have been sent since the save. It has the followers that it had then, and may give a new follower the same handle as one that you added since. Use `restore`.
- **Use a mirror, a follower's handle or a report with just one array.** A copy of an array is another array, and so is an earlier copy that you assign back. Another array's mirror isn't detected, and can be left wrong. Its handle may fail with `:dropped`, or act on one of this array's followers. Its report may fail with `:wrong_round`, or be accepted.

## The entries

A category can be an integer, a text, a tuple such as `(layer, material)`, or any other ordered key. For a variant, pass `Int(kind)`. Sections come and go as they're needed, and the values inside one are in no particular order until you sort it.

| Call | What it does |
|-|-|
| `insert(key, category, value)` | Adds an entry, or fails with `:duplicate` and drops the value. |
| `remove(key)` | Takes the value out and returns it, or returns none. |
| `recategorize(key, category)` | Moves an entry to another section, or fails with `:missing`. |
| `edit_value(key)`, `edit_section(category)` | Lend values to be changed in place, and count them as changed even if you write nothing. |
| `sort_section(category, sort_key)` | Sorts one section, and moves each key with its value. |
| `rename_category(old_category, new_category)` | Gives all of a category's entries another category. |
| `restore(saved)` | Replaces the entries with a saved array's. |
| `has(key)`, `get(key)`, `category_of(key)`, `index_of(key)`, `key_at(index)` | Look up one entry. |
| `values()`, `size()`, `categories()`, `section(category)`, `range_of(category)` | Read the array or a section, without copying it. |

**Sorting.** `sprites.sort_section(category, sprite => sprite.depth)` puts the least depth first. You can sort by a number, a text or a tuple. Ties keep their present order, and a NaN goes last. A sort may move every entry in its section, and a category with no values is left alone.

**Renaming.** After `sprites.rename_category(30, 35)`, every key that had category 30 has 35, and 30 can be used again. If 35 already has values, those stay where they are, and the renamed ones join them at the nearer end. A rename never fails. If no category between the two has values, nothing moves. Otherwise all the renamed entries move, and from each section that they pass, at most as many entries go to its other end. Here a is renamed to c:

    a1 a2 | b1 b2 b3 b4 b5 | c1 c2
    b4 b5 b1 b2 b3 | a1 a2 c1 c2

**Undo and redo.** Save with `saved = copy sprites`, and go back with `sprites.restore(saved)`, which never fails. The array keeps its present followers and mirrors, and the saved array's followers and waiting changes don't matter. Every index counts as changed in every round, and earlier reports can still be given back. You can also restore an array that you built separately, such as the next level. It's moved in if you don't use it again, so this works for values that can't be copied.

## Reports, followers and mirrors

The first four of these calls work on the array's own round. For a follower's round, add `_for` to the name and pass the follower first, as in `take_changes_for(follower, costs)`.

| Call | What it does |
|-|-|
| `take_changes(costs)` | Returns the report, and starts a new round. |
| `changes(costs)` | Returns the same report, but only looks, so the round goes on. |
| `give_back(report)` | Counts a report's ranges as changed again, after an upload that failed. |
| `sync(edit mirror, costs)` | Makes a mirror match the array, starts a new round, and returns what it copied. |
| `add_follower()` | Returns a handle that you can copy and keep. Every index counts as changed for a new follower. |
| `reset_follower(follower)` | Counts every index as changed for it again. |
| `drop_follower(follower)` | Frees it. From then on, every call that's given its handle fails with `:dropped`, and changes nothing. |
| `Mirror.new()`, `mirror.values()` | Make an empty mirror, and read one without copying it. |

An index counts as changed once it's written to, even if it ends the round with its old value.

### Mirrors

After a sync, a mirror matches its array, however old it was. It gets just the round's ranges unless it's *behind*, and then it's copied whole, as one range, or none if the array is empty. For `sync_for`, a mirror is behind unless its last sync was through that follower, and it has since missed none of that follower's rounds that had changes. The same goes for `sync` and the array's own rounds, where a new mirror has missed every round so far.

So if you sync two mirrors through the same round each frame, they're copied whole again and again. Give each a follower, as this does for three buffers in flight:

```stet
fn grow(edit heights: SectionedArray<Text, Text, Int>, costs: Costs) {
  followers = List.filled_by(3, _ => heights.add_follower())
  var buffers = List.filled_by(3, _ => sectioned.Mirror<Int>.new())
  for frame in 0..60 {
    if edit heights.edit_value("oak") is some(height) { height += 1 }

    // A buffer is copied whole on its first turn. After that it gets the last three frames' edits.
    turn = frame % 3
    heights.sync_for(followers[turn], edit buffers[turn], costs)
  }

  for follower in followers { heights.drop_follower(follower) }
}
```

### An upload that can fail

Take the report, and give it back if the upload fails. Here the buffer has the array's own round to itself, and your `upload` keeps the buffer's contents when it resizes it.

```stet
fn upload_changes(edit heights: SectionedArray<Text, Text, Int>, costs: Costs) {
  report = heights.take_changes(costs)
  parts = report.ranges.map(range => (range.start, copy heights.values()[range.start..range.end]))

  // From here on it's safe to edit. Those edits will be in the next report.
  upload(report.size, parts) catch _ { heights.give_back(report) }
}
```

Every index in the report's ranges that's still inside the array then counts as changed, joined gaps included. You can give reports back after further edits and rounds, in any order, and more than once.

A report belongs to the follower that it came from, or to the array's own round, even after you copy it or trim its ranges. Giving it to any other fails with `:wrong_round`, though a dropped handle fails with `:dropped` first. Any round accepts a report that you make by hand, as in `Changes { size, ranges }`. Two reports are `==` if they have the same size and ranges. A whole report can't be a key or be saved, so use those two fields.

## Speed

These times were measured by hand on one machine, with a million values. The programs in bench/ will give you your own.

- **Fewer sections make edits faster.** A lookup is one hash, and an insert, a removal or a recategorize adds one swap for each section that it crosses. Those took 0.1 to 0.4 µs among 4 sections, and 0.55 to 0.75 µs among 256. A Str that you pass for a Text, or a slice for a List, is copied first.
- **Load many categories in category order.** A million values in random order took about 1 s for 1,000 categories and 11 s for 10,000, and about 0.1 s when sorted first. No call loads many values at once.
- **Renumber categories with `rename_category`.** Renaming each of 100,000 to an unused category that passes no section took 4 ms in all. Any other rename takes time for each section and each entry that it moves, and one that moved the whole array took 12 ms. An edit that starts or empties a section shifts the table of the later ones, so renumbering through `recategorize` is slow.
- **Drop followers that you've finished with.** They don't slow an edit, but each take or sync hands the new changes to all of them. Five edits and a sync took 5 µs with three followers, and 120 µs with 1,000 more.
- **Take a report rather than look at it,** since `changes` first copies a bit for each index.
- **A sort takes up to about twice as long as a List's `sort_by`.** A section that's already in order takes 2 to 4 ns for each value, with a number as the key.
- **A restore copies the saved array if you use it again.** That took 25 ms, against 0.4 ms without the copy.
- **An entry takes about 32 bytes besides its value,** with Int keys. The array and each follower also keep a bit for each index that the array has ever had. While a sort or a rename runs, it may need 8 bytes for each entry of its section, besides what `sort_by` needs.

## What's proved

These rules are proved for Int keys, categories, values and sort keys. The rules for a single call are mostly proved for the demo's and the benchmarks' types too. Other types run the same code, but nothing here proves it for them. The second column says where each rule is claimed, and the terms that the claims use are defined in rules/.

| The entries | Claimed by |
|-|-|
| Each category is one slice with no holes, and the slices are in the categories' order. | `SectionedArray` and `range_of` in sectioned.stet |
| `insert`, `remove` and `recategorize` do what's asked, and every other key keeps its value and its category. They refuse only a duplicate or missing key, and then change nothing. | those calls in edits.stet, and `try_insert` in laws/edits.stet |
| Each of those moves at most one other entry per section, and that entry was the section's first or last. | `moves_only_edges` in edits.stet |
| Writing through `edit_value` or `edit_section` changes only that key's or that section's values. Every key keeps its index and its category. | `overwrite` and `overwrite_section` in laws/edits.stet |
| `sort_section` changes no key's value or category, and moves nothing outside its section. It leaves the section in order, with ties in the order that they had. | `only_reorders` in edits.stet, and `sort` in laws/edits.stet |
| A rename changes no key's value. The old category's keys get the new one and keep their order, and no other key's category changes. If the old category has no values, or the two are the same, nothing changes. | `rename_category` in edits.stet, and `rename` in laws/edits.stet |
| A rename moves the renamed entries only if a category between the two has values. It moves any other entry only if its index now belongs to another category. | `moves_only_what_it_must` in edits.stet, and `rename_in_place` in laws/edits.stet |
| After `restore`, the array has just the saved keys, values and categories, at the saved indexes. It never adds, drops or revives a follower. | `restore` in laws/edits.stet |

| Reports and rounds | Claimed by |
|-|-|
| An edit, a rename or a sort makes an index count as changed exactly when it puts another entry there, or lends its value. A restore counts every index. | `records_just_moves` in edits.stet, and `records_just` and `restore` in laws/edits.stet |
| A give-back counts just the report's indexes that are still in the array, and adding or resetting a follower counts them all. Each does so in that round alone. | `takes_back` in reports.stet, and the calls in followers.stet |
| Only a take or a sync ends a round, and the next begins with no changes. So a rename, a restore or a give-back forgets no change, and puts no mirror behind. | `SectionedArray` in sectioned.stet, and `starts_a_round` in reports.stet and mirrors.stet |
| A round's ranges are in order and don't touch, and each starts and ends at an index that counts as changed. A gap is joined exactly when that's cheaper, and no other ranges that cover the changes cost less. | `is_cheapest_cover` in reports.stet, and `reports_the_cheapest` in rules/lemmas.stet |
| Adding a follower, or any call on one round, changes neither the entries nor any other round's report. | `call_one_round` and `add_follower` in laws/rounds.stet |
| A report is accepted by its own round and by no other, whatever ranges you leave in it. One that's made by hand is accepted by any round. A report that's refused changes nothing. | `give_back_later` and `give_back_by_hand` in laws/rounds.stet |
| A call that's given a handle fails with `:dropped` exactly when the array has no such follower, as after a drop, and then changes nothing. | those calls in followers.stet, reports.stet and mirrors.stet |

| Buffers and mirrors | Claimed by |
|-|-|
| If a buffer matched when a round began, resizing it and copying only the reported ranges makes it match again. The resize has to keep what the buffer held. | `upload_or_give_back` in laws/buffers.stet, and `look_then_sync` in laws/mirrors.stet |
| If each of a round's reports is uploaded or given back, its buffer matches after the next good upload, whatever edits, restores and calls on other rounds came between. A new or reset follower's buffer may start with anything in it. This covers uploads that finish, or stop between two ranges, before the next edit. It doesn't cover one that runs on from a copy while you edit. | `upload_or_give_back` in laws/buffers.stet |
| After a sync, a mirror that's never been used with another array matches this one, whatever rounds it missed or was synced through, and whatever was restored. | `sync_after_any_rounds` in laws/mirrors.stet |
| A sync returns either its round's ranges or the whole array, and overwrites nothing outside what it returns. Which of the two it chooses is only tested. | `sync` and `sync_for` in mirrors.stet |

It's also proved that no call panics, even with another array's handle or mirror, unless memory runs out, your `sort_key` panics, or you break one of the rules under "What's checked at run time". That's claimed by `must not panic` in proved.stet.

The proofs rely on the claims of Stet's `List`, `Set` and `IdMap`, and on its word that `sort_by` asks only for the keys of the list's own items.

## What's only tested

- The order that an edit leaves inside a section is only tested, as are where a rename's moved entries end up and how many they are. tests/plain.tests compares every answer with a plain version's, and test/scene.sh and test/rename.sh check a million values.
- A rename to an unused category that passes no section takes about as long however many categories there are. test/rename_cost.sh checks that, and nothing checks the figures under "Speed".
- A mirror is found behind just when "Mirrors" says, so no other is copied whole. tests/plain.tests and test/followers.sh check that.
- A dropped follower's handle goes on failing, however many are added later. Stet's `IdMap` promises that, but not in a claim.
- Sorts by floats, texts and tuples are only tested. test/large_edits_and_sort.sh checks a sort of 250,000 values against a List's.
- Other types are only tested, such as Text keys, tuple categories and values that can't be copied. So is passing a Str for a Text, or a slice for a List.
- The examples above compile, the first prints what it says, and its `update_buffer` keeps a buffer right through generated edits and syncs. test/readme.sh checks those.
- A program that imports the package is shown no unproved guard inside it, and can be released without proving anything for its own types. The scripts test/user_*.sh check those.

## What's checked at run time

An index that's out of range for `key_at`, or a negative cost, panics. An array has room for 2^32 - 1 entries, and as many followers at once, and the proofs count going past that as running out of memory. A build also keeps the package's own tests of its indexes, which `stet add` counts as unproved guards. The proofs show that none of those can fail, for the types under "What's proved".

Stet refuses a program that says `must not panic` and calls this package, since that line doesn't use the package's claims. Put `claim never panics` on your own function instead, as test/user/never_panics.stet.txt does. Your release then proves it for your types, unless your key or category is a recursive type.

#!/bin/sh
# Adds the package to a new program, as a user would. A program that makes every call may be shown
# no guard inside the package.
set -e
package=$PWD
program=$(mktemp -d)
trap 'rm -rf "$program"' EXIT
cd "$program"
stet new . tool empty
stet add "$package" local/sectioned

# Without the starter's limits, the program may print.
sed -i '/^limits/,/may run/d' package.stet

cat > src/main.stet <<'END'
import local/sectioned { Changes, Costs, Mirror, SectionedArray }

type Tree = leaf | node(List<Tree>)

data Layer { depth: Int, sublayers: List<Layer> }
Layer is Ordered

fn main() {
  var array = SectionedArray<Text, (Int, Text), F64>.new(), mirror = Mirror<F64>.new()
  costs = Costs { per_copy: 16, per_value: 1 }
  array.insert("oak", (1, "tree"), 20.0)
  array.insert("elm", (1, "tree"), 25.0)
  array.sync(edit mirror, costs)
  Console.print("{mirror.values()}")

  if edit array.edit_value("oak") is some(value) { value = 8.0 }
  for edit value in array.edit_section((1, "tree")) { value += 1.0 }
  array.sort_section((1, "tree"), height => -height)
  array.recategorize("elm", (0, "bush"))
  array.rename_category((1, "tree"), (-1, "stump"))
  array.remove("oak")

  Console.print("{array.has("elm")} {array.get("elm") else 0.0} {array.index_of("elm") else 0}")
  Console.print("{array.category_of("elm") is none} {array.categories()} {array.values()}")
  Console.print("{array.section((0, "bush"))} {array.range_of((0, "bush")).size()}")
  for index in 0..array.size() { Console.print(array.key_at(index)) }
  Console.print("{array.changes(costs).size} {array.take_changes(costs).size}")
  var held: List<Changes> = [Changes { size: 0, ranges: [] }]
  held.push(array.take_changes(costs))
  for report in held { array.give_back(report) }

  follower = array.add_follower()
  array.sync_for(follower, edit mirror, costs)
  array.reset_follower(follower)
  array.give_back_for(follower, array.take_changes_for(follower, costs))
  array.give_back_for(follower, held[1]) catch :wrong_round { Console.print("not its report") }
  Console.print("{array.changes_for(follower, costs).size}")
  saved = copy array
  array.remove("elm")
  array.restore(saved)
  array.drop_follower(follower)
  array.drop_follower(follower) catch :dropped { Console.print("already dropped") }

  var trees = SectionedArray<Tree, Text, Map<Text, Tree>>.new()
  trees.insert(:leaf, "bare", Map())
  trees.recategorize(:leaf, "grown")
  trees.rename_category("grown", "felled")
  trees.remove(:leaf)

  var layers = SectionedArray<Int, Layer, Int>.new()
  layers.insert(1, Layer { depth: 0, sublayers: [] }, 1)
  layers.rename_category(Layer { depth: 0, sublayers: [] }, Layer { depth: 1, sublayers: [] })
}
END
stet check -v > check.txt 2>&1 || { cat check.txt; exit 1; }
if grep '^deps/' check.txt; then exit 1; fi

# The program claims nothing, so its release mustn't wait on any proof about its types. It would if a
# function with a `proved require` were `pub`, and not `internal`.
stet release > release.txt 2>&1 || { cat release.txt; exit 1; }
if grep '^Proved' release.txt; then exit 1; fi

# A program can still ask for a proof that its calls don't panic, for its own types.
cat > src/main.stet <<'END'
import local/sectioned { Changes, Costs, Mirror, SectionedArray }

type Array = SectionedArray<Text, (Int, Text), F64>

fn frame(edit array: Array, edit uploads: List<F64>) {
  claim never panics

  array.insert("oak", (1, "tree"), 20.0)
  if edit array.edit_value("oak") is some(value) { value = 8.0 }
  for edit value in array.edit_section((1, "tree")) { value += 1.0 }
  array.sort_section((1, "tree"), height => -height)
  array.recategorize("oak", (0, "bush"))
  array.rename_category((0, "bush"), (2, "hedge"))
  array.remove("elm")

  changes = array.take_changes(Costs { per_copy: 16, per_value: 1 })
  for range in changes.ranges { uploads.extend(array.values()[range.start..range.end]) }
  array.give_back(changes)

  var mirror = Mirror<F64>.new()
  array.sync(edit mirror, Costs { per_copy: 16, per_value: 1 })

  follower = array.add_follower()
  report = array.take_changes_for(follower, Costs { per_copy: 16, per_value: 1 })
  for range in report.ranges { uploads.extend(array.values()[range.start..range.end]) }
  array.give_back_for(follower, report)
  array.reset_follower(follower)
  array.sync_for(follower, edit mirror, Costs { per_copy: 16, per_value: 1 })
  array.drop_follower(follower)
}

fn undo(edit array: Array, saved: Array, edit held: List<Changes>) {
  claim never panics

  array.restore(saved)
  held.push(Changes { size: 0, ranges: [] })
  for report in held { array.give_back(report) }
}

fn main() {
  var array = Array.new(), uploads = List<F64>(), held = List<Changes>()
  saved = copy array
  frame(edit array, edit uploads)
  undo(edit array, saved, edit held)
}
END
stet release

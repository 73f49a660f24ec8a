// Makes every call and claims nothing. Some of its keys and categories are recursive types.
import local/sectioned { Changes, Costs, Mirror, SectionedArray }

type Tree = leaf | node(List<Tree>)

data Layer { depth: Int, sublayers: List<Layer> }
Layer is Ordered

fn main() {
  var array = SectionedArray<Text, (Int, Text), F64>.new(), mirror = Mirror<F64>.new()
  costs = Costs { per_copy: 16, per_value: 1 }
  array.insert("oak", (1, "tree"), 20.0)
  array.insert("elm", (1, "tree"), 25.0)
  array.sync(edit mirror, costs)
  Console.print("{mirror.values()}")

  if edit array.edit_value("oak") is some(value) { value = 8.0 }
  for edit value in array.edit_section((1, "tree")) { value += 1.0 }
  array.sort_section((1, "tree"), height => -height)
  array.recategorize("elm", (0, "bush"))
  array.rename_category((1, "tree"), (-1, "stump"))
  array.remove("oak")

  Console.print("{array.has("elm")} {array.get("elm") else 0.0} {array.index_of("elm") else 0}")
  Console.print("{array.category_of("elm") is none} {array.categories()} {array.values()}")
  Console.print("{array.section((0, "bush"))} {array.range_of((0, "bush")).size()}")
  for index in 0..array.size() { Console.print(array.key_at(index)) }
  Console.print("{array.changes(costs).size} {array.take_changes(costs).size}")
  var held: List<Changes> = [Changes { size: 0, ranges: [] }]
  held.push(array.take_changes(costs))
  for report in held { array.give_back(report) }

  follower = array.add_follower()
  array.sync_for(follower, edit mirror, costs)
  array.reset_follower(follower)
  array.give_back_for(follower, array.take_changes_for(follower, costs))
  array.give_back_for(follower, held[1]) catch :wrong_round { Console.print("not its report") }
  Console.print("{array.changes_for(follower, costs).size}")
  saved = copy array
  array.remove("elm")
  array.restore(saved)
  array.drop_follower(follower)
  array.drop_follower(follower) catch :dropped { Console.print("already dropped") }

  var trees = SectionedArray<Tree, Text, Map<Text, Tree>>.new()
  trees.insert(:leaf, "bare", Map())
  trees.recategorize(:leaf, "grown")
  trees.rename_category("grown", "felled")
  trees.remove(:leaf)

  var layers = SectionedArray<Int, Layer, Int>.new()
  layers.insert(1, Layer { depth: 0, sublayers: [] }, 1)
  layers.rename_category(Layer { depth: 0, sublayers: [] }, Layer { depth: 1, sublayers: [] })
}

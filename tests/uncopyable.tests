// The calls that have to work on values that can't be copied.
import sectioned { SectionedArray }
import ./helpers { ends, never_join }

unique type Texture { id: Int }

test "a value needn't be one that can be copied" {
  var array = SectionedArray<Int, Int, Texture>.new()
  array.insert(1, 9, Texture { id: 10 })
  array.insert(2, 0, Texture { id: 20 })
  expect array.remove(2)?.id == 20 and array.get(1)?.id == 10
}

test "values that can't be copied can be sorted" {
  var array = SectionedArray<Int, Int, Texture>.new()
  for id in [2, 3, 1] { array.insert(id, 0, Texture { id }) }
  array.sort_section(0, texture => -texture.id)
  expect array.values().map(texture => texture.id) == [3, 2, 1] and array.get(2)?.id == 2
}

test "values that can't be copied can be renamed past others" {
  var array = SectionedArray<Int, Int, Texture>.new()
  for id in [10, 11, 20] { array.insert(id, id / 10, Texture { id }) }
  array.rename_category(1, 3)
  expect array.values().map(texture => texture.id) == [20, 10, 11] and array.get(11)?.id == 11
}

test "values that can't be copied can be restored" {
  var array = SectionedArray<Int, Int, Texture>.new()
  var level = SectionedArray<Int, Int, Texture>.new()
  array.insert(1, 0, Texture { id: 10 })
  level.insert(2, 5, Texture { id: 20 })
  array.restore(level)
  expect not array.has(1) and array.get(2)?.id == 20 and array.categories() == [5]
}

test "values that can't be copied can have followers" {
  var array = SectionedArray<Int, Int, Texture>.new()
  array.insert(1, 0, Texture { id: 10 })
  follower = array.add_follower()
  array.reset_follower(follower)
  array.give_back_for(follower, array.take_changes_for(follower, never_join))
  expect ends(array.changes_for(follower, never_join)) == "0..1"
  array.drop_follower(follower)
}

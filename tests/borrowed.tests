// A caller often has only a borrow of a key or a category: a Str for a Text, or a slice for a List.
// Every call has to take one, so these make them all.
import sectioned { Range, SectionedArray }

test "every call takes a Str for a Text" (key: Text, category: Text) {
  (name, first, second) = (key[..], category[..], "after {category}")
  var array = SectionedArray<Text, Text, Int>.new()
  array.insert(name, first, 1)
  expect array.has(name) and array.get(name) == 1 and array.index_of(name) == 0
  expect array.category_of(name) == first and array.range_of(first) == Range { start: 0, end: 1 }

  if edit array.edit_value(name) is some(value) { value += 10 }
  for edit value in array.edit_section(first) { value += 100 }
  array.sort_section(first, value => value)
  array.recategorize(name, second[..])
  expect array.section(first).is_empty() and array.section(second[..]) == [111]
  array.rename_category(second[..], first)
  expect array.section(first) == [111] and array.remove(name) == 111
}

test "every call takes a slice for a List" (key: List<u8>, category: List<Int>) {
  (name, first, second) = (key[..], category[..], category + [0])
  var array = SectionedArray<List<u8>, List<Int>, Int>.new()
  array.insert(name, first, 1)
  expect array.has(name) and array.get(name) == 1 and array.index_of(name) == 0
  expect array.category_of(name) == first and array.range_of(first) == Range { start: 0, end: 1 }

  if edit array.edit_value(name) is some(value) { value += 10 }
  for edit value in array.edit_section(first) { value += 100 }
  array.sort_section(first, value => value)
  array.recategorize(name, second[..])
  expect array.section(first).is_empty() and array.section(second[..]) == [111]
  array.rename_category(second[..], first)
  expect array.section(first) == [111] and array.remove(name) == 111
}

test "an edit takes a key or a category that's borrowed from the array itself" {
  var array = SectionedArray<Text, Text, Int>.new()
  array.insert("oak", "tree", 20)
  array.insert("hazel", "bush", 3)
  array.insert("elm", try array.category_of("oak"), 25)
  if edit array.edit_value(array.key_at(0)) is some(height) { height = 8 }
  array.recategorize(array.key_at(0), try array.category_of("oak"))
  for edit height in array.edit_section(try array.category_of("elm")) { height += 1 }
  array.sort_section(try array.category_of("elm"), height => height)
  expect array.remove(array.key_at(0)) == 9 and array.get("oak") == 21 and array.get("elm") == 26
}

test "a rename takes categories that are borrowed from the array itself" {
  var array = SectionedArray<Text, Text, Int>.new()
  array.insert("oak", "tree", 20)
  array.insert("mint", "herb", 1)
  array.insert("hazel", "bush", 3)
  array.rename_category(array.categories()[0], try array.category_of("oak"))
  expect array.categories() == ["herb", "tree"] and array.section("tree") == [3, 20]
}

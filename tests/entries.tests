// Looking entries up, and where an insert, a removal or a recategorize leaves them.
import sectioned { Range, SectionedArray }
import ./helpers { Words, array_of, layout }

test "an empty array has nothing to find" {
  array = Words.new()
  expect array.size() == 0 and array.categories().is_empty() and array.section('a').is_empty()
  expect not array.has("a1") and array.get("a1") is none and array.category_of("a1") is none
}

test "sections are in their categories' order, whatever order the values came in" {
  array = array_of("c1 a1 b1 a2")
  expect array.values().join(" ") == "a1 a2 b1 c1" and layout(array) == "a1 a2 | b1 | c1"
  expect array.get("c1") == "c1" and array.category_of("c1") == 'c'
  expect array.index_of("c1") == 3 and array.key_at(3) == "c1"
}

test "a category with no values has an empty range, where it would go" {
  array = array_of("b1 b2 d1")
  expect array.range_of('a') == Range { start: 0, end: 0 }
  expect array.range_of('c') == Range { start: 2, end: 2 }
  expect array.range_of('e') == Range { start: 3, end: 3 }
}

test "an insert moves the first entry of each later section to its end" {
  var array = array_of("a1 a2 b1 b2 c1 c2 c3 d1 d2")
  array.insert("b3", 'b', "b3")
  expect layout(array) == "a1 a2 | b1 b2 b3 | c2 c3 c1 | d2 d1"
}

test "a key can't be inserted twice" {
  var array = array_of("a1 b1")
  expect array.insert("a1", 'c', "other") fails :duplicate
  expect layout(array) == "a1 | b1"
}

test "a category can be a tuple, such as a layer and a material" {
  var array = SectionedArray<Int, (Int, Text), F64>.new()
  array.insert(1, (2, "glass"), 0.1)
  array.insert(2, (-1, "stone"), 0.2)
  array.insert(3, (2, "brass"), 0.3)
  expect array.values() == [0.2, 0.3, 0.1] and array.section((2, "brass")) == [0.3]
}

test "a removal fills the hole from the end of its section, and of each later one" {
  var array = array_of("a1 a2 b1 b2 b3 c1 c2 c3")
  expect array.remove("b1") == "b1" and array.remove("b1") is none
  expect layout(array) == "a1 a2 | b3 b2 | c3 c1 c2"
}

test "recategorizing only disturbs the sections on the way" {
  var array = array_of("a1 a2 b1 b2 b3 c1 c2 c3 d1 d2 e1 e2")
  array.recategorize("b1", 'd')
  expect layout(array) == "a1 a2 | b3 b2 | c3 c1 c2 | b1 d1 d2 | e1 e2"
  array.recategorize("d2", 'b')
  expect layout(array) == "a1 a2 | b3 b2 d2 | c1 c2 c3 | d1 b1 | e1 e2"
}

test "recategorizing to the same category, or with a missing key, changes nothing" {
  var array = array_of("a1 a2 a3")
  array.recategorize("a2", 'a')
  expect array.recategorize("b1", 'b') fails :missing
  expect layout(array) == "a1 a2 a3"
}

test "a section goes when its last value does" {
  var array = array_of("b1 c1 d1")
  array.remove("c1")
  array.recategorize("d1", 'a')
  expect array.categories() == ['a', 'b'] and layout(array) == "d1 | b1"
}

test "a key that the array gave out can be passed back to it" {
  var array = array_of("a1 b1")
  expect array.index_of(array.key_at(1)) == 1
  expect array.remove(array.key_at(0)) == "a1"
}

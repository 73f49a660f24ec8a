// What the worked examples share. Each of their topics has a file in this folder.
import sectioned { Changes, Costs, Follower, SectionedArray }

pub const never_join = Costs { per_copy: 0, per_value: 1 }

// The owner's examples have letters for keys, and most begin from one of these three starts.
pub type Array = SectionedArray<Char, Int, Int>

// The values are [30, 10, 20, 50, 40], and a round has just ended.
pub fn start() -> Array {
  var array = Array.new()
  for (key, value) in [('a', 30), ('b', 10), ('c', 20)] { array.insert(key, 1, value) }
  for (key, value) in [('d', 50), ('e', 40)] { array.insert(key, 2, value) }
  _ = array.take_changes(never_join)
  array
}

// The same start, with two followers whose rounds have just ended too.
pub fn start_with_followers() -> (Array, Follower, Follower) {
  var array = start()
  (p, q) = (array.add_follower(), array.add_follower())
  for follower in [p, q] { expect_take(edit array, follower, "0..5") }
  (array, p, q)
}

// The values are [30, 10, 20, 50, 40, 60], in categories 10, 20 and 30. The array's own round has
// just ended, and so has a follower's.
pub fn start_to_rename() -> (Array, Follower) {
  var array = Array.new()
  for (key, value) in [('a', 30), ('b', 10), ('c', 20)] { array.insert(key, 10, value) }
  for (key, value) in [('d', 50), ('e', 40)] { array.insert(key, 20, value) }
  array.insert('f', 30, 60)
  _ = array.take_changes(never_join)
  p = array.add_follower()
  expect_take(edit array, p, "0..6", size: 6)
  (array, p)
}

pub fn set(edit array: Array, key: Char, new_value: Int) {
  edit value = array.edit_value(key) else panic("the examples only set keys that are there")
  value = new_value
}

pub fn keys(array: Array) -> Text {
  List.filled_by(array.size(), index => "{array.key_at(index)}").join("")
}

// Other examples spell out an array's layout in words.
pub type Words = SectionedArray<Text, Char, Text>

// Each word is its own key and value, and its first letter is its category.
pub fn array_of(words: Str) -> Words {
  var array = Words.new()
  for word in words.words() { array.insert(word, Char(word[0]), word) }
  array
}

pub fn layout(array: Words) -> Text {
  array.categories().map(category => array.section(category).join(" ")).join(" | ")
}

// A report's ranges, as in "0..1 4..5".
pub fn ends(changes: Changes) -> Text {
  changes.ranges.map(range => "{range.start}..{range.end}").join(" ")
}

pub fn expect_report(changes: Changes, ranges: Str, size: Int = 5) {
  expect ends(changes) == ranges
  expect changes.size == size
}

pub fn expect_take(edit array: Array, follower: Follower, ranges: Str, size: Int = 5) {
  expect_report(array.take_changes_for(follower, never_join), ranges, size)
}

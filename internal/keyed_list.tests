test "keys follow their values through a swap and a pop" {
  var list = KeyedList<Text, Int>.new()
  expect list.push("one", 1) and list.push("two", 2) and list.push("three", 3)
  expect not list.push("two", 4)

  list.swap(0, 2)
  expect list.values == [3, 2, 1] and list.index_of("one") == 2 and list.key_at(0) == "three"

  expect list.pop("one") == 1
  expect list.values == [3, 2] and list.index_of("one") is none

  // The pop moved "three" inside the set, and a swap still has to find it there.
  list.swap(0, 1)
  expect list.index_of("three") == 1 and list.key_at(1) == "three" and list.index_of("two") == 0
}

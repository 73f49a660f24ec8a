test "keys follow their values through a rotation and a pop" {
  var list = KeyedList<Text, Int>.new()
  expect list.push("one", 1) and list.push("two", 2) and list.push("three", 3)
  expect not list.push("two", 4)

  list.rotate_up(0, [3])
  expect list.values == [3, 2, 1] and list.index_of("one") == 2 and list.key_at(0) == "three"

  expect list.pop("one") == 1
  expect list.values == [3, 2] and list.index_of("one") is none

  // The pop moved "three" inside the set, and a rotation still has to find it there.
  list.rotate_down(1, [0])
  expect list.index_of("three") == 1 and list.key_at(1) == "three" and list.index_of("two") == 0
}

fn letters(word: Str) -> KeyedList<Char, Char> {
  var list = KeyedList<Char, Char>.new()
  for letter in word.chars { _ = list.push(letter, letter) }
  list
}

fn expect_letters(list: KeyedList<Char, Char>, word: Str) {
  expect list.values == word.char_list()
  for index, letter in list.values {
    expect list.index_of(letter) == index and list.key_at(index) == letter
  }
}

test "a rotation moves one value for each bound, and the other kind undoes it" {
  (index, rotated) = each((0, "cbedgfah"), (2, "abedgfch"))
  var list = letters("abcdefgh")
  list.rotate_up(index, [3, 5, 7])
  expect_letters(list, rotated)
  if index == 2 { list.rotate_down(6, [2, 4, 6]) } else { list.rotate_down(6, [0, 2, 4]) }
  expect_letters(list, "abcdefgh")
}

test "keys follow their values when two ranges are swapped" {
  (high, count, swapped) = each((5, 2, "afgdebch"), (4, 3, "aefgbcdh"), (8, 0, "abcdefgh"))
  var list = letters("abcdefgh")
  list.swap_ranges(1, high, count)
  expect_letters(list, swapped)
}

test "entries that are brought forward keep their order, as do those that they pass" {
  (middle, moved) = each((1, "abcdefgh"), (2, "acdefbgh"), (4, "aefbcdgh"), (6, "abcdefgh"))
  var list = letters("abcdefgh")
  list.bring_forward(1, middle, 6)
  expect_letters(list, moved)
}

// Times renames on a million values of 32 bytes, in categories that are numbered in tens. It panics
// if the renamed values lose their order, a mirror doesn't match, or more is copied than must move.
import random
import sectioned { Costs, Mirror, SectionedArray }

const value_count = 1_000_000
const never_join = Costs { per_copy: 0, per_value: 32 }

type Instance = [F32; 8]
type Array = SectionedArray<Int, Int, Instance>

fn scene(category_of: fn(Int) -> Int) -> Array {
  var array = Array.new(), keys = List.filled_by(value_count, key => key), rng = random.new(1)
  rng.shuffle(edit keys)

  // Loading a category at a time crosses no sections, however many there are.
  keys.sort_by(key => category_of(key))
  for key in keys { array.insert(key, category_of(key), [F32(key); 8]) }
  array
}

// Each section that's passed shifts by the renamed one's size, and then all of that one moves too.
fn fewest_moves(array: Array, from: Int, to: Int) -> Int {
  count = array.section(from).size
  passed = array.categories().filter(other => min(from, to) < other < max(from, to))
  if passed.is_empty() { return 0 }
  count + passed.sum(other => min(count, array.section(other).size))
}

fn rename(edit array: Array, from: Int, to: Int) {
  var mirror = Mirror<Instance>.new()
  array.sync(edit mirror, never_join)
  (renamed, residents) = (copy array.section(from), copy array.section(to))
  expected_moves = fewest_moves(array, from, to)

  start = Clock.monotonic()
  array.rename_category(from, to)
  elapsed = Clock.monotonic() - start

  copied = array.sync(edit mirror, never_join).ranges.sum(range => range.size())
  Console.print("  {from} to {to}: {renamed.size} renamed, {copied} to upload, in {elapsed}")
  if copied != expected_moves { panic("the rename didn't move the fewest entries") }
  if mirror.values() != array.values() { panic("the mirror doesn't match") }

  joined = if from < to { renamed + residents } else { residents + renamed }
  if array.section(to) != joined { panic("the renamed values lost their order") }
  for index, value in array.values() {
    key = value[0].to_int() else panic("a value isn't a key")
    if array.index_of(key) != index { panic("a key has another's value") }
  }
}

fn main() {
  Console.print("64 even sections")
  var even = scene(key => key % 64 * 10)
  for (from, to) in [(30, 35), (35, 40), (50, 65), (0, 999), (999, 10)] {
    rename(edit even, from, to)
  }

  Console.print("A large section, and 100,000 of one value each")
  var uneven = scene(key => max(key - 899_999, 0) * 10)
  for (from, to) in [(0, 5), (5, 9_999_999), (9_999_999, 0), (10, -10), (-10, 5)] {
    rename(edit uneven, from, to)
  }
}

// Times renames on a million values of 32 bytes, in categories that are numbered in tens. It panics
// if the renamed values lose their order, a mirror doesn't match, more is copied than must move, or
// a rename that passes no section takes time for each category.
import random
import sectioned { Changes, Costs, Mirror, SectionedArray }

const value_count = 1_000_000
const never_join = Costs { per_copy: 0, per_value: 32 }

type Instance = [F32; 8]
type Array = SectionedArray<Int, Int, Instance>

fn scene(category_of: fn(Int) -> Int) -> Array {
  var array = Array.new(), keys = List.filled_by(value_count, key => key), rng = random.new(1)
  rng.shuffle(edit keys)

  // Loading a category at a time crosses no sections, however many there are.
  keys.sort_by(key => category_of(key))
  for key in keys { array.insert(key, category_of(key), [F32(key); 8]) }
  array
}

// Each section that's passed shifts by the renamed one's size, and then all of that one moves too.
fn fewest_moves(array: Array, from: Int, to: Int) -> Int {
  count = array.section(from).size
  passed = array.categories().filter(other => min(from, to) < other < max(from, to))
  if passed.is_empty() { return 0 }
  count + passed.sum(other => min(count, array.section(other).size))
}

fn rename(edit array: Array, from: Int, to: Int) {
  var mirror = Mirror<Instance>.new()
  array.sync(edit mirror, never_join)
  (renamed, residents) = (copy array.section(from), copy array.section(to))
  expected_moves = fewest_moves(array, from, to)

  start = Clock.monotonic()
  array.rename_category(from, to)
  elapsed = Clock.monotonic() - start

  copied = array.sync(edit mirror, never_join).ranges.sum(range => range.size())
  Console.print("  {from} to {to}: {renamed.size} renamed, {copied} to upload, in {elapsed}")
  if copied != expected_moves { panic("the rename didn't move the fewest entries") }
  if mirror.values() != array.values() { panic("the mirror doesn't match") }

  joined = if from < to { renamed + residents } else { residents + renamed }
  if array.section(to) != joined { panic("the renamed values lost their order") }
  for index, value in array.values() {
    key = value[0].to_int() else panic("a value isn't a key")
    if array.index_of(key) != index { panic("a key has another's value") }
  }
}

// Adds 5 to every category, each of which has ten values. It returns the best of several times, so
// that a busy machine doesn't count.
fn renumber(category_count: Int) -> Duration {
  var start = Array.new(), best = 1h
  for key in 0..category_count * 10 { start.insert(key, key / 10 * 10, [F32(key); 8]) }
  _ = start.take_changes(never_join)

  for _ in 0..9 {
    var array = copy start
    began = Clock.monotonic()
    for number in 0..category_count { array.rename_category(number * 10, number * 10 + 5) }
    best = min(best, Clock.monotonic() - began)

    if array.values() != start.values() { panic("renumbering moved a value") }
    if array.categories() != start.categories().map(category => category + 5) {
      panic("a category wasn't renumbered")
    }

    if array.take_changes(never_join) != Changes { size: start.size(), ranges: [] } {
      panic("renumbering left something to upload")
    }
  }

  Console.print("  {category_count} categories in {best}")
  best
}

// Draws renames to unused categories that pass no section: up and down, of any section, large or
// small, while changes wait in several rounds. It returns their best time.
fn draw_renames(category_count: Int) -> Duration {
  var start = Array.new(), rng = random.new(2), best = 1h
  for number in 0..category_count {
    for _ in 0..(if number % 500 == 0 { category_count / 100 } else { 1 + rng.below(3) }) {
      start.insert(start.size(), number * 10, [0.0; 8])
    }
  }

  for _ in 0..3 { _ = start.add_follower() }
  start.remove(0)  // This moves every bound.

  // Each category stays within its own ten.
  var categories = copy start.categories(), renames = List<(Int, Int)>()
  for _ in 0..20_000 {
    number = rng.below(category_count)
    to = number * 10 + (categories[number] + 1 + rng.below(9)) % 10
    renames.push((replace(edit categories[number], to), to))
  }

  for _ in 0..9 {
    var array = copy start
    began = Clock.monotonic()
    for (from, to) in renames { array.rename_category(from, to) }
    best = min(best, Clock.monotonic() - began)
    if array.categories() != categories { panic("a category wasn't renamed") }
  }

  Console.print("  among {category_count} categories in {best}")
  best
}

fn main() {
  Console.print("64 even sections")
  var even = scene(key => key % 64 * 10)
  for (from, to) in [(30, 35), (35, 40), (50, 65), (0, 999), (999, 10)] {
    rename(edit even, from, to)
  }

  Console.print("A large section, and 100,000 of one value each")
  var uneven = scene(key => max(key - 899_999, 0) * 10)
  for (from, to) in [(0, 5), (5, 9_999_999), (9_999_999, 0), (10, -10), (-10, 5)] {
    rename(edit uneven, from, to)
  }

  // Ten times the categories should take about ten times as long, and not a hundred.
  Console.print("Renumbering every category")
  (few, many) = (renumber(10_000), renumber(100_000))
  if many > few * 40 {
    panic("renumbering takes time for the square of the categories")
  }

  // A hundred times the categories should only make the searches a little longer.
  Console.print("20,000 drawn renames that pass no section")
  (among_few, among_many) = (draw_renames(1000), draw_renames(100_000))
  if among_many > among_few * 25 { panic("a rename takes longer the more categories there are") }
}

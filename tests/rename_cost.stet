// Checks that a rename to an unused category that passes no section takes about as long however
// many categories there are. It compares two times on one machine, so that machine's speed doesn't
// matter. Each limit is well above the ratio that good code gives, to allow for caches and noise,
// and well below the one that a rename gives if it shifts the table of sections.
//
// It needs an optimized build and the real clock, so test/rename_cost.sh runs it.
import random
import sectioned { Changes, Costs, SectionedArray }

// Renumbering ten times the categories takes about 12 times as long. With a shift it takes 100.
const renumbering_limit = 40

// The same number of renames among a hundred times the categories take about 4 times as long, since
// only the searches grow. With a shift they take about 170.
const drawn_limit = 25

const never_join = Costs { per_copy: 0, per_value: 32 }

type Array = SectionedArray<Int, Int, [F32; 8]>

// Adds 5 to every category, each of which has ten values. It returns the best of several times, so
// that a busy machine doesn't count.
fn renumber(category_count: Int) -> Duration {
  var start = Array.new(), best = 1h
  for key in 0..category_count * 10 { start.insert(key, key / 10 * 10, [F32(key); 8]) }
  _ = start.take_changes(never_join)

  for _ in 0..9 {
    var array = copy start
    began = Clock.monotonic()
    for number in 0..category_count { array.rename_category(number * 10, number * 10 + 5) }
    best = min(best, Clock.monotonic() - began)

    if array.values() != start.values() { panic("renumbering moved a value") }
    if array.categories() != start.categories().map(category => category + 5) {
      panic("a category wasn't renumbered")
    }

    if array.take_changes(never_join) != Changes { size: start.size(), ranges: [] } {
      panic("renumbering left something to upload")
    }
  }

  Console.print("  {category_count} categories in {best}")
  best
}

// Draws renames to unused categories that pass no section: up and down, of any section, large or
// small, while changes wait in several rounds. It returns their best time.
fn draw_renames(category_count: Int) -> Duration {
  var start = Array.new(), rng = random.new(2), best = 1h
  for number in 0..category_count {
    for _ in 0..(if number % 500 == 0 { category_count / 100 } else { 1 + rng.below(3) }) {
      start.insert(start.size(), number * 10, [0.0; 8])
    }
  }

  for _ in 0..3 { _ = start.add_follower() }
  start.remove(0)  // This moves every bound.

  // Each category stays within its own ten.
  var categories = copy start.categories(), renames = List<(Int, Int)>()
  for _ in 0..20_000 {
    number = rng.below(category_count)
    to = number * 10 + (categories[number] + 1 + rng.below(9)) % 10
    renames.push((replace(edit categories[number], to), to))
  }

  for _ in 0..9 {
    var array = copy start
    began = Clock.monotonic()
    for (from, to) in renames { array.rename_category(from, to) }
    best = min(best, Clock.monotonic() - began)
    if array.categories() != categories { panic("a category wasn't renamed") }
  }

  Console.print("  among {category_count} categories in {best}")
  best
}

fn main() {
  Console.print("Renumbering every category")
  (few, many) = (renumber(10_000), renumber(100_000))
  if many > few * renumbering_limit {
    panic("renumbering takes time for the square of the categories")
  }

  Console.print("20,000 drawn renames that pass no section")
  (among_few, among_many) = (draw_renames(1000), draw_renames(100_000))
  if among_many > among_few * drawn_limit {
    panic("a rename takes longer the more categories there are")
  }
}

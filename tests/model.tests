// Runs edits on an array and on a plain Map, and checks rules after each: the sections are packed,
// keys find their values, few entries move, and the own round's reports keep a mirror and a buffer
// right. Unlike plain.tests, it doesn't know where an edit puts each entry. That file is the one
// that covers followers and restores.
import random
import sectioned { Costs, Mirror, SectionedArray }

data Entry<C> { category: C, value: Int }

// There are few of these, so that generated steps often name the same one.
type Id = Int where 0 <= it < 12
type Category = Int where -1 <= it < 4

type Step<K, C> =
  | insert(K, C, Int)
  | remove(K)
  | recategorize(K, C)
  | rename_category(C, C)
  | overwrite(K, Int)
  | invert_section(C)
  | sort_section(C)
  | sync(Costs)
  | fail_to_upload(Costs, Id)

// The keys and categories are Ids and Categories in generated steps, and Ints in the long run.
type World<K: Key + Plain, C: Key + Ordered + Plain> {
  array: SectionedArray<K, C, Int> = SectionedArray.new(),
  model: Map<K, Entry<C>> = Map(),
  mirror: Mirror<Int> = Mirror.new(),
  by_hand: List<Int> = [],

  // Whether a round with changes has ended without the mirror.
  is_behind: Bool = false,

  // The indexes that some step has been seen to change since the last sync.
  written: Set<Int> = Set(),
}

fn World.apply(edit self, step: Step<K, C>) {
  before = copy @array
  match step {
    :insert(key, category, value) => {
      if @model.has(key) {
        expect @array.insert(key, category, value) fails :duplicate
      } else {
        @array.insert(key, category, value)
        @model[key] = Entry { category, value }
      }

      @expect_few_moves(before, key)
    }
    :remove(key) => {
      expect @array.remove(key) == @model.swap_remove(key)?.value
      @expect_few_moves(before, key)
    }
    :recategorize(key, category) => {
      if @model.has(key) {
        @array.recategorize(key, category)
        @model[key].category = category
      } else {
        expect @array.recategorize(key, category) fails :missing
      }

      @expect_few_moves(before, key)
    }
    :rename_category(from, to) => {
      @array.rename_category(from, to)
      for _, edit entry in @model {
        if entry.category == from { entry.category = to }
      }

      range = before.range_of(from)
      renamed = List.filled_by(range.size(), offset => before.key_at(range.start + offset))
      expect renamed.is_sorted_by(key => @array.index_of(key) else panic("a key was lost"))
    }
    :overwrite(key, new_value) => {
      if edit @array.edit_value(key) is some(value) { value = new_value }
      if edit @model.get(key) is some(entry) { entry.value = new_value }
      if before.index_of(key) is some(index) { @written.add(index) }
    }
    :invert_section(category) => {
      for edit value in @array.edit_section(category) { value = ~value }
      for _, edit entry in @model {
        if entry.category == category { entry.value = ~entry.value }
      }
    }
    :sort_section(category) => @array.sort_section(category, value => value)
    :sync(costs) => @sync(costs)
    :fail_to_upload(costs, count) => {
      // It stops after `count` ranges, and the report is given back.
      changes = @array.take_changes(costs)
      @upload(changes.size, changes.ranges.first_items(count))
      if not changes.ranges.is_empty() { @is_behind = true }
      @array.give_back(changes)
      for range in changes.ranges {
        for index in range.start..range.end { @written.add(index) }
      }
    }
  }

  for index in 0..@array.size() {
    has_moved = before.index_of(@array.key_at(index)) != index
    if has_moved or before.values()[index] != @array.values()[index] { @written.add(index) }
  }

  @expect_packed_sections()
  @expect_keys_find_values()
}

fn World.upload(edit self, size: Size, ranges: [sectioned.Range]) {
  @by_hand.truncate(size)
  @by_hand.grow_to(size, 0)
  for range in ranges {
    @by_hand[range.start..range.end].copy_from(@array.values()[range.start..range.end])
  }
}

fn World.sync(edit self, costs: Costs) {
  changes = @array.changes(costs)
  copied = @array.sync(edit @mirror, costs)
  @upload(changes.size, changes.ranges)
  expect @mirror.values() == @array.values() and @by_hand == @array.values()
  expect @is_behind or copied == changes
  @is_behind = false

  // Two written indexes share a copy if they touch, or if one copy of both is cheaper than two.
  var expected = List<sectioned.Range>()
  for index in @written.filter(index => index < @array.size()).keys().sorted() {
    var range = sectioned.Range { start: index, end: index + 1 }
    if expected.pop() is some(last) {
      both = sectioned.Range { start: last.start, end: range.end }
      is_cheaper = cost_of(both, costs) < cost_of(last, costs) + cost_of(range, costs)
      if last.end == index or is_cheaper { range = both } else { expected.push(last) }
    }

    expected.push(range)
  }

  expect changes.ranges == expected
  @written = Set()
}

fn cost_of(range: sectioned.Range, costs: Costs) -> i128 {
  costs.per_copy + i128(range.end - range.start) * costs.per_value
}

fn World.expect_packed_sections(self) {
  by_index = @model.map((_, entry) => entry.category).sorted()
  expect @array.size() == by_index.size
  for index, category in by_index { expect @model[@array.key_at(index)].category == category }

  expect @array.categories() == Set.of(by_index).keys()
  for category in @array.categories() {
    start = by_index.count(other => other < category)
    end = by_index.count(other => other <= category)
    expect @array.range_of(category) == sectioned.Range { start, end }
    expect @array.section(category) == @array.values()[start..end]
  }
}

fn World.expect_keys_find_values(self) {
  for key, entry in @model {
    expect @array.get(key) == entry.value and @array.category_of(key) == entry.category
    expect @array.index_of(key) is some(index)
      and @array.key_at(index) == key
      and @array.values()[index] == entry.value
  }
}

fn World.expect_few_moves(self, before: SectionedArray<K, C, Int>, edited: K) {
  for category in before.categories() {
    range = before.range_of(category)
    var moved = 0
    for index in range.start..range.end {
      key = before.key_at(index)
      if key == edited or @array.index_of(key) == index { continue }
      expect index == range.start or index == range.end - 1
      moved += 1
    }

    expect moved <= 1
  }
}

test "any edits keep the rules" (steps: List<Step<Id, Category>>, costs: Costs) {
  var world = World<Id, Category> {}
  for step in steps { world.apply(step) }
  world.sync(costs)
}

test "any renames of a full array keep the rules" (
  first: [Category; 12],
  renames: List<(Category, Category)>,
  costs: Costs,
) {
  var world = World<Id, Category> {}
  for key, category in first { world.apply(:insert(key, category, key)) }
  for (from, to) in renames {
    world.sync(costs)
    world.apply(:rename_category(from, to))
  }

  world.sync(costs)
}

// Generated lists of steps are short, so this one fills an array and then drains it.
test "a long run of edits keeps the rules" {
  categories = each(1, 5, 40)
  var world = World<Int, Int> {}, rng = random.new(7)
  for turn in 0..1500 {
    key = rng.below(250)
    category = rng.below(categories)
    world.apply(match rng.below(10) {
      0 => :insert(key, category, turn)
      1 => :remove(key)
      2 => :recategorize(key, category)
      3 => :sync(Costs { per_copy: rng.below(30), per_value: rng.below(4) })
      4 => :overwrite(key, turn)
      5 => :invert_section(category)
      6 => :sort_section(category)
      else => if turn < 750 { :insert(key, category, turn) } else { :remove(key) }
    })
  }
}

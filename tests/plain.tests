// Compares the array with a plain version of it, which does one swap at a time. They have to agree
// on every answer, down to the order inside a section and the ranges to copy.
import random
import sectioned { Changes, Costs, Follower, Mirror, Range, SectionedArray }

data Entry { key: Int, category: Int, value: Int }

// There are three mirrors.
type Which = Int where 0 <= it < 3

// The followers are numbered as they're added, and this stands for the array's own round.
const own = -1

type PlainArray {
  entries: List<Entry> = [],
  indexes: Map<Int, Size> = Map(),

  // The indexes that count as changed in each round. A dropped follower has no entry.
  written: Map<Int, Set<Size>> = Map.of_pairs([(own, Set<Size>())]),

  // For each mirror, the round that it was last synced through, and whether that has since ended
  // without it while some index counted as changed.
  last_round: [Int; 3] = [own; 3],
  is_behind: [Bool; 3] = [false; 3],
}

fn PlainArray.write(edit self, index: Size) {
  for _, edit indexes in @written { indexes.add(index) }
}

fn PlainArray.swap(edit self, a: Size, b: Size) {
  if a == b { return }
  @entries.swap(a, b)
  for index in [a, b] {
    @indexes[@entries[index].key] = index
    @write(index)
  }
}

// Takes an entry to its new category's section. In each one that it leaves, it trades places with
// the entry at the edge. Until it arrives it has the category of the section that it's in, so that
// the entries stay sorted.
fn PlainArray.carry(edit self, index: Size, target: Int) {
  var at = index
  while @entries[at].category != target {
    category = @entries[at].category
    range = @range_of(category)
    edge = if category < target { range.end - 1 } else { range.start }
    @swap(at, edge)
    at = edge
    @entries[at].category = if category < target {
      min(target, @entries.get(at + 1)?.category else target)
    } else {
      max(target, @entries.get(at - 1)?.category else target)
    }
  }
}

fn PlainArray.range_of(self, category: Int) -> Range {
  Range {
    start: @entries.partition_point(entry => entry.category < category),
    end: @entries.partition_point(entry => entry.category <= category),
  }
}

// Each entry sinks past the deeper ones before it, so it never passes one that it ties with.
fn PlainArray.sort_section(edit self, category: Int, depth: fn(Int) -> Int) {
  before = copy @entries
  range = @range_of(category)
  for next in range.start..range.end {
    var at = next
    while at > range.start and depth(@entries[at - 1].value) > depth(@entries[at].value) {
      @entries.swap(at - 1, at)
      at -= 1
    }
  }

  for index, entry in copy @entries {
    @indexes[entry.key] = index
    if entry.key != before[index].key { @write(index) }
  }
}

// An entry that isn't renamed stays put if its index is still in its category's range. The rest
// fill their categories' free indexes, in the order that they had.
fn PlainArray.rename_category(edit self, old_category: Int, new_category: Int) {
  var waiting = Map<Int, Deque<Entry>>(), free = List<Size>()
  layout = @entries
    .map(entry => if entry.category == old_category { new_category } else { entry.category })
    .sorted()
  for index, entry in @entries {
    is_renamed = entry.category == old_category
    if not is_renamed and entry.category == layout[index] { continue }
    category = if is_renamed { new_category } else { entry.category }
    waiting.get_or_insert(category, Deque()).push_back(Entry { ..entry, category })
    free.push(index)
  }

  for index in free {
    entry = waiting[layout[index]].pop_front() else panic("each free index has an entry")
    if entry.key != @entries[index].key { @write(index) }
    @entries[index] = entry
    @indexes[entry.key] = index
  }
}

// An entry has this category as it comes and goes. No test gives it to one that stays.
const past_the_end = Int.max_value()

fn PlainArray.insert(edit self, key: Int, category: Int, value: Int) -> Bool {
  if @indexes.has(key) { return false }
  index = @entries.size
  @entries.push(Entry { key, category: past_the_end, value })
  @indexes[key] = index
  @write(index)
  @carry(index, category)
  true
}

fn PlainArray.remove(edit self, key: Int) -> Int? {
  @carry(try @indexes.get(key), past_the_end)
  @indexes.swap_remove(key)
  @entries.pop()?.value
}

fn PlainArray.changes(self, costs: Costs, round: Int = own) -> Changes {
  var ranges = List<Range>()
  for index in @written[round].keys().sorted() {
    if index >= @entries.size { break }
    var start = index
    if ranges.last() is some(last) {
      gap = index - last.end
      if gap == 0 or i128(gap) * costs.per_value < costs.per_copy { start = last.start }
    }

    if start < index { ranges.pop() }
    ranges.push(Range { start, end: index + 1 })
  }

  Changes { size: @entries.size, ranges }
}

fn PlainArray.take_changes(edit self, costs: Costs, round: Int = own) -> Changes {
  changes = @changes(costs, round)
  if @written[round].any(index => index < @entries.size) {
    for mirror, last in @last_round {
      if last == round { @is_behind[mirror] = true }
    }
  }

  @written[round].clear()
  changes
}

fn PlainArray.sync(edit self, mirror: Which, costs: Costs, round: Int = own) -> Changes {
  was_behind = @is_behind[mirror] or @last_round[mirror] != round
  changes = @take_changes(costs, round)
  @last_round[mirror] = round
  @is_behind[mirror] = false
  if not was_behind { return changes }
  size = @entries.size
  Changes { size, ranges: if size == 0 { [] } else { [Range { start: 0, end: size }] } }
}

fn PlainArray.give_back(edit self, report: Changes, round: Int = own) {
  for index in 0..@entries.size {
    if report.ranges.any(range => range.start <= index < range.end) { @written[round].add(index) }
  }
}

fn PlainArray.reset(edit self, round: Int) {
  @written[round] = Set()
  for index in 0..@entries.size { @written[round].add(index) }
}

fn PlainArray.restore(edit self, saved: PlainArray) {
  @entries = saved.entries
  @indexes = saved.indexes
  for index in 0..@entries.size { @write(index) }
}

type Pair {
  array: SectionedArray<Int, Int, Int> = SectionedArray.new(),
  plain: PlainArray = PlainArray {},
  mirrors: List<Mirror<Int>> = List.filled_by(3, _ => Mirror<Int>.new()),

  // Every report so far, with the round that it came from.
  reports: List<(Int, Changes)> = [],

  // Every handle so far, dropped or not.
  followers: List<Follower> = [],

  // The first of these is new, and the rest are copies, with the rounds that they had then.
  saves: List<(SectionedArray<Int, Int, Int>, PlainArray)> = [
    (SectionedArray.new(), PlainArray {}),
  ],
}

fn Pair.insert(edit self, key: Int, category: Int, value: Int) {
  if @plain.insert(key, category, value) {
    @array.insert(key, category, value)
  } else {
    expect @array.insert(key, category, value) fails :duplicate
  }
}

fn Pair.remove(edit self, key: Int) { expect @array.remove(key) == @plain.remove(key) }

fn Pair.recategorize(edit self, key: Int, category: Int) {
  if @plain.indexes.get(key) is some(index) {
    @plain.carry(index, category)
    @array.recategorize(key, category)
  } else {
    expect @array.recategorize(key, category) fails :missing
  }
}

fn Pair.rename_category(edit self, old_category: Int, new_category: Int) {
  @array.rename_category(old_category, new_category)
  @plain.rename_category(old_category, new_category)
}

fn Pair.invert_value(edit self, key: Int) {
  if edit @array.edit_value(key) is some(value) { value = ~value }
  if @plain.indexes.get(key) is some(index) { @invert_plain(index) }
}

fn Pair.invert_section(edit self, category: Int) {
  for edit value in @array.edit_section(category) { value = ~value }
  range = @plain.range_of(category)
  for index in range.start..range.end { @invert_plain(index) }
}

fn Pair.invert_plain(edit self, index: Size) {
  @plain.entries[index].value = ~@plain.entries[index].value
  @plain.write(index)
}

// The fewer depths there are, the more values tie.
fn Pair.sort_section(edit self, category: Int, depths: Int) {
  @array.sort_section(category, value => value % depths)
  @plain.sort_section(category, value => value % depths)
}

fn Pair.save(edit self) { @saves.push((@array, @plain)) }

fn Pair.restore(edit self, choice: Size) {
  (array, plain) = @saves[choice % @saves.size]
  @array.restore(array)
  @plain.restore(plain)
}

fn Pair.expect_same(self, costs: Costs) {
  expect @array.values() == @plain.entries.map(entry => entry.value)
  for index, entry in @plain.entries {
    expect @array.key_at(index) == entry.key and @array.index_of(entry.key) == index
    expect @array.category_of(entry.key) == entry.category
  }

  expect @array.changes(costs) == @plain.changes(costs)
  for number, follower in @followers {
    if @plain.written.has(number) {
      expect @array.changes_for(follower, costs) == @plain.changes(costs, number)
    } else {
      expect @array.changes_for(follower, costs) fails :dropped
    }
  }
}

// In each call on a round the array goes first, so one that fails leaves the plain version alone.
fn Pair.take_changes(edit self, costs: Costs, round: Int = own) {
  report = if round == own {
    @array.take_changes(costs)
  } else {
    @array.take_changes_for(@followers[round], costs)
  }

  expect report == @plain.take_changes(costs, round)
  @reports.push((round, report))
}

// Gives back one of the reports so far, which stays on the list to be given back again. If it's
// another round's, that's refused, and one with the same ranges is made by hand.
fn Pair.give_back(edit self, choice: Size, round: Int = own) {
  if @reports.is_empty() { return }
  (origin, report) = copy @reports[choice % @reports.size]

  // A dropped handle fails as dropped, whoever's the report is.
  if origin == round or not @plain.written.has(round) {
    @give_to_array(report, round)
  } else {
    expect @give_to_array(report, round) fails :wrong_round
    @expect_same(never_join)
    @give_to_array(Changes { size: report.size, ranges: report.ranges }, round)
  }

  @plain.give_back(report, round)
}

fn Pair.give_to_array(edit self, report: Changes, round: Int) {
  if round == own {
    @array.give_back(report)
  } else {
    @array.give_back_for(@followers[round], report)
  }
}

fn Pair.sync(edit self, costs: Costs, mirror: Which = 0, round: Int = own) {
  @expect_same(costs)
  report = if round == own {
    @array.sync(edit @mirrors[mirror], costs)
  } else {
    @array.sync_for(@followers[round], edit @mirrors[mirror], costs)
  }

  expect report == @plain.sync(mirror, costs, round)
  expect @mirrors[mirror].values() == @array.values()
  @reports.push((round, report))
}

fn Pair.add_follower(edit self) {
  @plain.reset(@followers.size)
  @followers.push(@array.add_follower())
}

type FollowerCall = take_changes(Costs) | sync(Costs, Which) | give_back(Size) | reset | drop

// Makes a call with one of the handles so far.
fn Pair.call(edit self, choice: Size, call: FollowerCall) {
  number = choice % @followers.size
  if @plain.written.has(number) {
    @call_both(number, call)
  } else {
    expect @call_both(number, call) fails :dropped
  }
}

fn Pair.call_both(edit self, number: Size, call: FollowerCall) {
  match call {
    :take_changes(costs) => @take_changes(costs, number)
    :sync(costs, mirror) => @sync(costs, mirror, number)
    :give_back(choice) => @give_back(choice, number)
    :reset => {
      @array.reset_follower(@followers[number])
      @plain.reset(number)
    }
    :drop => {
      @array.drop_follower(@followers[number])
      @plain.written.swap_remove(number)
    }
  }
}

const never_join = Costs { per_copy: 0, per_value: 1 }

// With so few of these, sections often come and go, and entries are often at an edge.
type Id = Int where 0 <= it < 10
type Category = Int where 0 <= it < 5

type Step =
  | insert(Id, Category, Int)
  | remove(Id)
  | recategorize(Id, Category)
  | rename_category(Category, Category)
  | invert_value(Id)
  | invert_section(Category)
  | sort_section(Category, Id)
  | save
  | restore(Id)
  | sync(Costs, Which)
  | take_changes(Costs)
  | give_back(Id)

fn Pair.apply(edit self, step: Step) {
  match step {
    :insert(key, category, value) => @insert(key, category, value)
    :remove(key) => @remove(key)
    :recategorize(key, category) => @recategorize(key, category)
    :rename_category(from, to) => @rename_category(from, to)
    :invert_value(key) => @invert_value(key)
    :invert_section(category) => @invert_section(category)
    :sort_section(category, depths) => @sort_section(category, depths + 1)
    :save => @save()
    :restore(choice) => @restore(choice)
    :sync(costs, mirror) => @sync(costs, mirror)
    :take_changes(costs) => @take_changes(costs)
    :give_back(choice) => @give_back(choice)
  }
}

test "any edits give the plain version's answers" (first: [Category; 7], steps: List<Step>) {
  var pair = Pair {}
  for key, category in first { pair.insert(key, category, key) }
  pair.sync(never_join)
  for step in steps {
    pair.apply(step)
    pair.expect_same(never_join)
  }
}

type FollowerStep = other(Step) | add_follower | call(Id, FollowerCall)

test "followers give the plain version's answers" (
  first: [Category; 7],
  steps: List<FollowerStep>,
) {
  var pair = Pair {}
  for key, category in first { pair.insert(key, category, key) }
  for number in 0..2 {
    pair.add_follower()
    pair.call(number, :take_changes(never_join))
  }

  for step in steps {
    match step {
      :other(other) => pair.apply(other)
      :add_follower => pair.add_follower()
      :call(choice, call) => pair.call(choice, call)
    }

    pair.expect_same(never_join)
  }
}

test "every rename among four small sections gives the plain version's answers" {
  var start = Pair {}
  for section in 0..4 {
    for _ in 0..each(1, 2, 5) {
      key = start.array.size()
      start.insert(key, 2 * section + 1, key)
    }
  }

  start.sync(never_join)
  for from in 1..8 {
    for to in 0..9 {
      var pair = copy start
      pair.rename_category(from, to)
      pair.sync(never_join)
    }
  }
}

// How many turns in a hundred each long run gives to each kind of step.
table Kind         | with_followers: Int | with_renames: Int | with_restores: Int {
  insert           | 20                  | 25                | 36
  remove           | 10                  | 5                 | 10
  recategorize     | 10                  | 25                | 6
  rename_category  | 0                   | 15                | 0
  invert_value     | 10                  | 0                 | 0
  invert_section   | 2                   | 0                 | 0
  sort_section     | 2                   | 5                 | 0
  save             | 0                   | 0                 | 6
  restore          | 0                   | 0                 | 6
  sync             | 3                   | 10                | 8
  take_changes     | 4                   | 0                 | 4
  give_back        | 2                   | 0                 | 0
  sync_for         | 22                  | 10                | 10
  take_changes_for | 7                   | 5                 | 6
  give_back_for    | 4                   | 0                 | 4
  reset_follower   | 2                   | 0                 | 0
  drop_recent      | 0                   | 0                 | 2
  drop_any         | 1                   | 0                 | 0
  add_follower     | 1                   | 0                 | 2
}

// Takes far more steps than a generated list has. Only the newest `in_use` followers are called,
// and the older ones are left idle.
fn long_run(odds: fn(Kind) -> Int, key_count: Int, category_count: Int, in_use: Int, seed: Int) {
  weights = Kind.all.map(kind => F64(odds(kind)))
  var pair = Pair {}, rng = random.new(seed)
  for _ in 0..in_use { pair.add_follower() }
  pair.sync(never_join)
  for turn in 0..2000 {
    (key, category) = (rng.below(key_count), rng.below(category_count))
    costs = Costs { per_copy: rng.below(4), per_value: 1 }
    recent = pair.followers.size - 1 - rng.below(in_use)

    // Each round mostly keeps to one mirror, or its syncs would seldom get just the changes.
    (own_mirror, recent_mirror) = if rng.below(8) == 0 {
      (rng.below(3), rng.below(3))
    } else {
      (0, 2 - recent % in_use)
    }

    match Kind.all[rng.weighted(weights) else panic("every run has some odds")] {
      :insert => pair.insert(key, category, turn)
      :remove => pair.remove(key)
      :recategorize => pair.recategorize(key, category)
      :rename_category => pair.rename_category(category, rng.below(category_count))
      :invert_value => pair.invert_value(key)
      :invert_section => pair.invert_section(category)
      :sort_section => pair.sort_section(category, 7)
      :save => pair.save()
      :restore => pair.restore(rng.below(turn + 1))
      :sync => pair.sync(costs, own_mirror)
      :take_changes => pair.take_changes(costs)
      :give_back => pair.give_back(rng.below(turn + 1))
      :sync_for => pair.call(recent, :sync(costs, recent_mirror))
      :take_changes_for => pair.call(recent, :take_changes(costs))
      :give_back_for => pair.call(recent, :give_back(rng.below(turn + 1)))
      :reset_follower => pair.call(recent, :reset)
      :drop_recent => pair.call(recent, :drop)
      :drop_any => pair.call(rng.below(pair.followers.size), :drop)
      :add_follower => pair.add_follower()
    }

    pair.expect_same(never_join)
  }
}

// Generated lists of steps seldom sync a mirror twice through one follower.
test "a long run with followers gives the plain version's answers" {
  long_run(kind => kind.with_followers, each(4, 150), category_count: 5, in_use: 3, seed: 5)
}

// Renames join sections, so it takes many other edits to keep several of them, of uneven sizes.
test "a long run with renames gives the plain version's answers" {
  (key_count, category_count) = each((12, 6), (200, 30))
  long_run(kind => kind.with_renames, key_count, category_count, in_use: 2, seed: 11)
}

// The saves differ in size, in their followers and in the changes that were waiting.
test "a long run with restores gives the plain version's answers" {
  long_run(kind => kind.with_restores, each(6, 150), category_count: 5, in_use: 2, seed: 13)
}

// Squaring makes the sections' sizes uneven.
fn uneven(edit rng: random.Rng, count: Int) -> Int { rng.below(count * count).isqrt() }

test "a scene gives the plain version's answers, from loading to unloading" {
  (value_count, category_count) = each((9000, 3), (1500, 64), (300, 400))
  var pair = Pair {}, rng = random.new(3)
  var keys = List.filled_by(value_count, _ => Int.wrap(rng.next()))
  for key in keys { pair.insert(key, uneven(edit rng, category_count), key) }

  for frame in 0..12 {
    if frame % 2 == 0 {
      for _ in 0..20 { pair.remove(keys.swap_remove(rng.below(keys.size))) }
      for _ in 0..20 {
        key = Int.wrap(rng.next())
        pair.insert(key, uneven(edit rng, category_count), key)
        keys.push(key)
      }

      for _ in 0..20 {
        pair.recategorize(keys[rng.below(keys.size)], uneven(edit rng, category_count))
      }

      pair.invert_section(rng.below(category_count))
    }

    if frame % 4 == 1 { pair.sort_section(uneven(edit rng, category_count), 50) }
    for _ in 0..5 { pair.invert_value(keys[rng.below(keys.size)]) }
    pair.sync(if frame < 6 { never_join } else { Costs { per_copy: 4096, per_value: 64 } })
  }

  for done, key in keys {
    pair.remove(key)
    if done % (value_count / 4) == 0 { pair.sync(never_join) }
  }

  pair.sync(never_join)
}

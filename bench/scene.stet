// Times a renderer's scene from loading to unloading. The times go to the log, and a digest of
// every answer is printed, so that `stet profile` can tell if two builds disagree.
//
// With no arguments it runs the two scenes of the README. For another, give it the numbers of
// values, categories and frames, and then `mixed` if a frame's kinds of edit should take turns.
import random
import sectioned { Costs, Mirror, SectionedArray }

const costs = Costs { per_copy: 4096, per_value: 64 }

// A 4 by 4 matrix, of 64 bytes.
type Instance = [F32; 16]

type Scene {
  array: SectionedArray<Int, Int, Instance> = SectionedArray.new(),
  mirror: Mirror<Instance> = Mirror.new(),
  keys: List<Int> = [],
  rng: random.Rng = random.new(1),
  keys_made: u64 = 0,
  digest: u64 = 0,

  // From the commonest to the rarest, which isn't their order in the array.
  categories: List<Int>,
}

fn Scene.new(category_count: Int) -> Scene {
  var scene = Scene { categories: List.filled_by(category_count, category => category) }
  scene.rng.shuffle(edit scene.categories)
  scene
}

fn Scene.note(edit self, answer: Int) { @digest = @digest *% 31 +% u64.wrap(answer) }

// Squaring makes the sizes uneven: of 64 categories, the commonest has 16 times the rarest's share.
fn Scene.any_category(edit self) -> Int {
  count = @categories.size
  draw = @rng.below(count << 10)
  @categories[((draw * draw) >> 20) / count]
}

fn Scene.any_key(edit self) -> Int { @keys[@rng.below(@keys.size)] }

fn Scene.insert(edit self) {
  // Both steps can be undone, so no key comes up twice.
  @keys_made += 1
  scrambled = @keys_made *% 0x9e37_79b9_7f4a_7c15
  key = Int.wrap(scrambled ^ (scrambled >> 32))
  @array.insert(key, @any_category(), [F32(key & 0xffff); 16])
  @keys.push(key)
}

fn Scene.remove(edit self) {
  key = @keys.swap_remove(@rng.below(@keys.size))
  value = @array.remove(key) else panic("a key was lost")
  if value[15] != F32(key & 0xffff) { panic("a key has another's value") }
}

fn Scene.recategorize(edit self) { @array.recategorize(@any_key(), @any_category()) }

fn Scene.edit_value(edit self) {
  key = @any_key()
  if edit @array.edit_value(key) is some(value) { value[0] += 1.0 }
}

fn Scene.look_up(edit self) {
  key = @any_key()
  value = @array.get(key) else panic("a key was lost")
  @note(value[0].bits())
}

// A busy frame's edits, in `turns` equal batches of each kind.
fn Scene.edit_busily(edit self, turns: Int) {
  for _ in 0..turns {
    for _ in 0..500 / turns { @remove() }
    for _ in 0..500 / turns { @insert() }
    for _ in 0..500 / turns { @recategorize() }
    for _ in 0..2000 / turns { @edit_value() }
    for _ in 0..2000 / turns { @look_up() }
  }

  rare = @categories[@categories.size - 1 - @rng.below(@categories.size.ceil_div(8))]
  for edit value in @array.edit_section(rare) { value[1] += 1.0 }
}

fn Scene.sync(edit self) {
  for range in @array.sync(edit @mirror, costs).ranges {
    @note(range.start)
    @note(range.end)
  }
}

fn time<E>(edit total: Duration, work: fn() fails E) fails E {
  start = Clock.monotonic()
  work()
  total += Clock.monotonic() - start
}

fn run(value_count: Int, category_count: Int, frame_count: Int, turns: Int = 1) {
  var scene = Scene.new(category_count)
  var loading = 0s, editing = 0s, syncing = 0s, quiet = 0s, unloading = 0s
  time(edit loading, () => {
    for _ in 0..value_count { scene.insert() }
  })

  for frame in 0..frame_count {
    if frame % 2 == 0 {
      time(edit editing, () => scene.edit_busily(turns))
      time(edit syncing, () => scene.sync())
    } else {
      time(edit quiet, () => {
        for _ in 0..5 { scene.edit_value() }
        scene.sync()
      })
    }
  }

  if frame_count > 0 and scene.mirror.values() != scene.array.values() {
    panic("the mirror doesn't match")
  }

  for index in 0..scene.array.size() { scene.note(scene.array.key_at(index)) }
  time(edit unloading, () => {
    while not scene.keys.is_empty() { scene.remove() }
  })

  Console.print("{value_count} values in {category_count} categories: {scene.digest.hex(16)}")
  Log.line(
    "ms: load {loading.ms()}, busy edits {editing.ms()}, busy syncs {syncing.ms()}, quiet frames {quiet.ms()}, unload {unloading.ms()}"
  )
}

fn main() {
  args = Env.args()
  if args.is_empty() {
    run(1_000_000, 64, 2000)
    run(200_000, 1000, 500)
    return
  }

  [values, categories, frames] = args.filter_map(arg => arg.to_int()) else {
    panic("usage: scene [VALUES CATEGORIES FRAMES [mixed]]")
  }

  run(values, categories, frames, if args.size > 3 { 500 } else { 1 })
}

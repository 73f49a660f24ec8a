// Times each kind of edit on a million values of 32 bytes, with the keys in random order.
import random
import sectioned { Costs, Mirror, SectionedArray }

const value_count = 1_000_000
const frame_count = 1000
const costs = Costs { per_copy: 2048, per_value: 32 }

type Instance = [F32; 8]

fn time<E>(name: Str, count: Int, work: fn() fails E) fails E {
  start = Clock.monotonic()
  work()
  nanoseconds = (Clock.monotonic() - start).micros() * 1000 / count
  Console.print("  {name.pad_end(34)}{nanoseconds.with_commas().pad_start(10)} ns")
}

fn run(section_count: Int) {
  Console.print("{section_count} sections")
  var array = SectionedArray<Int, Int, Instance>.new(), mirror = Mirror<Instance>.new()
  var rng = random.new(1), keys = List.filled_by(value_count, key => key)

  rng.shuffle(edit keys)
  time("insert", value_count, () => {
    for key in keys { array.insert(key, rng.below(section_count), [F32(key); 8]) }
  })

  rng.shuffle(edit keys)
  time("recategorize", value_count, () => {
    for key in keys { array.recategorize(key, rng.below(section_count)) }
  })

  time("edit a value", value_count, () => {
    for key in keys {
      if edit array.edit_value(key) is some(value) { value[0] += 1.0 }
    }
  })

  array.sync(edit mirror, costs)
  time("recategorize 100, and sync", frame_count, () => {
    for _ in 0..frame_count {
      for _ in 0..100 {
        array.recategorize(rng.below(value_count), rng.below(section_count))
      }

      array.sync(edit mirror, costs)
    }
  })

  time("edit a whole section, and sync", frame_count, () => {
    for _ in 0..frame_count {
      for edit value in array.edit_section(rng.below(section_count)) { value[1] += 1.0 }
      array.sync(edit mirror, costs)
    }
  })

  // Each sort is of the first section, and the times are for each of its values.
  for edit value in array.edit_section(0) { value[2] = F32(rng.float()) }
  var plain = copy array.section(0)
  time("sort a List, to compare", plain.size, () => plain.sort_by(value => value[2]))
  time("sort a section", plain.size, () => array.sort_section(0, value => value[2]))
  if plain != array.section(0) { panic("the sorts disagree") }

  array.sync(edit mirror, costs)
  if mirror.values() != array.values() { panic("the mirror doesn't match") }
  time("remove", value_count, () => {
    for key in keys {
      value = array.remove(key) else panic("a key was lost")
      if value[7] != F32(key) { panic("a key has another's value") }
    }
  })
}

fn main() {
  for section_count in [4, 16, 256] { run(section_count) }
}

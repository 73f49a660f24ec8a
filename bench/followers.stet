// Times frames and edits on a million values of 32 bytes, with buffers in flight and with followers
// that are left idle. It panics if a mirror doesn't match, or is copied more than it needs.
import random
import sectioned { Costs, Mirror, SectionedArray }

const value_count = 1_000_000
const frame_count = 3000
const edits_per_frame = 5
const costs = Costs { per_copy: 0, per_value: 32 }

type Instance = [F32; 8]
type Array = SectionedArray<Int, Int, Instance>

fn edit_values(edit array: Array, edit rng: random.Rng, count: Int) {
  for _ in 0..count {
    if edit array.edit_value(rng.below(value_count)) is some(value) { value[0] += 1.0 }
  }
}

fn nanoseconds_each(count: Int, since: MonotonicTime) -> Text {
  ((Clock.monotonic() - since).micros() * 1000 / count).with_commas()
}

fn run(in_flight: Int, idle: Int) {
  var array = Array.new(), rng = random.new(1)
  for key in 0..value_count { array.insert(key, rng.below(16), [F32(key); 8]) }
  for _ in 0..idle { _ = array.add_follower() }

  followers = List.filled_by(in_flight, _ => array.add_follower())
  var mirrors = List.filled_by(in_flight, _ => Mirror<Instance>.new())
  for turn, follower in followers { array.sync_for(follower, edit mirrors[turn], costs) }

  frames_start = Clock.monotonic()
  for frame in 0..frame_count {
    edit_values(edit array, edit rng, edits_per_frame)
    turn = frame % in_flight
    copied = array.sync_for(followers[turn], edit mirrors[turn], costs)
    if copied.ranges.sum(range => range.size()) > edits_per_frame * in_flight {
      panic("a mirror got more than the edits since its last turn")
    }
  }

  frame_time = nanoseconds_each(frame_count, frames_start)
  edits_start = Clock.monotonic()
  edit_values(edit array, edit rng, value_count)
  edit_time = nanoseconds_each(value_count, edits_start)
  Console.print(
    "{in_flight} in flight, {idle} idle: {frame_time} ns a frame, {edit_time} ns an edit"
  )

  for turn, follower in followers {
    array.sync_for(follower, edit mirrors[turn], costs)
    if mirrors[turn].values() != array.values() { panic("a mirror doesn't match") }
  }
}

fn main() {
  for (in_flight, idle) in [(1, 0), (3, 0), (3, 100), (3, 1000)] { run(in_flight, idle) }
}

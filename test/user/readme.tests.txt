// The first example's function has to work in any program, and not just for the edits shown.
type Few = Int where 0 <= it < 6
type Step = insert(Few, Few) | remove(Few) | overwrite(Few) | save | restore | sync | upload

test "a buffer matches after each upload" (first: List<Few>, steps: List<Step>, costs: Costs) {
  var heights = SectionedArray<Text, Text, Int>.new(), saved = copy heights
  for key, category in first { heights.insert("{key}", "{category}", -1 - key) }

  var mirror = sectioned.Mirror<Int>.new(), buffer = List<Int>()
  follower = heights.add_follower()
  for turn, step in steps + [Step.upload] {
    match step {
      :insert(key, category) => heights.insert("{key}", "{category}", turn + 1) catch :duplicate {}
      :remove(key) => heights.remove("{key}")
      :overwrite(key) => if edit heights.edit_value("{key}") is some(value) { value = turn + 1 }
      :save => saved = heights
      :restore => heights.restore(saved)
      :sync => {
        heights.sync(edit mirror, costs)
        expect mirror.values() == heights.values()
      }
      :upload => {
        update_buffer(edit heights, follower, edit buffer, costs)
        expect buffer == heights.values()
      }
    }
  }
}

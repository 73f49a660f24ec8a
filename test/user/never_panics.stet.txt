// Claims that its calls don't panic, for types that the package's own proofs never see.
import local/sectioned { Changes, Costs, Mirror, SectionedArray }

type Array = SectionedArray<Text, (Int, Text), F64>

fn frame(edit array: Array, edit uploads: List<F64>) {
  claim never panics

  array.insert("oak", (1, "tree"), 20.0)
  if edit array.edit_value("oak") is some(value) { value = 8.0 }
  for edit value in array.edit_section((1, "tree")) { value += 1.0 }
  array.sort_section((1, "tree"), height => -height)
  array.recategorize("oak", (0, "bush"))
  array.rename_category((0, "bush"), (2, "hedge"))
  array.remove("elm")

  changes = array.take_changes(Costs { per_copy: 16, per_value: 1 })
  for range in changes.ranges { uploads.extend(array.values()[range.start..range.end]) }
  array.give_back(changes)

  var mirror = Mirror<F64>.new()
  array.sync(edit mirror, Costs { per_copy: 16, per_value: 1 })

  follower = array.add_follower()
  report = array.take_changes_for(follower, Costs { per_copy: 16, per_value: 1 })
  for range in report.ranges { uploads.extend(array.values()[range.start..range.end]) }
  array.give_back_for(follower, report)
  array.reset_follower(follower)
  array.sync_for(follower, edit mirror, Costs { per_copy: 16, per_value: 1 })
  array.drop_follower(follower)
}

fn undo(edit array: Array, saved: Array, edit held: List<Changes>) {
  claim never panics

  array.restore(saved)
  held.push(Changes { size: 0, ranges: [] })
  for report in held { array.give_back(report) }
}

fn main() {
  var array = Array.new(), uploads = List<F64>(), held = List<Changes>()
  saved = copy array
  frame(edit array, edit uploads)
  undo(edit array, saved, edit held)
}

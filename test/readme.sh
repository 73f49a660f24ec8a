#!/bin/sh
# Runs README.md's examples in a new program, as a user who copied them would. They may be shown no
# guard inside the package, and the first one has to keep its buffer right.
set -e
package=$PWD
program=$(mktemp -d)
trap 'rm -rf "$program"' EXIT
cd "$program"
stet new . tool empty
stet add "$package" local/sectioned

# Without the starter's limits, the program may print.
sed -i '/^limits/,/may run/d' package.stet

# The examples make one program, but for the upload, which they leave to the reader.
sed -n '/^```stet$/,/^```$/{/^```/!p;}' "$package/README.md" > src/main.stet
cat >> src/main.stet <<'END'
type Offline {}
fn upload(size: Size, parts: [(Size, List<Int>)]) { if parts.size > size { fail Offline {} } }
END
stet check -v > check.txt 2>&1 || { cat check.txt; exit 1; }
if grep '^deps/' check.txt; then exit 1; fi

# The example's own function has to work in any program, and not just for the edits that it shows.
cat > src/main.tests <<'END'
type Few = Int where 0 <= it < 6
type Step = insert(Few, Few) | remove(Few) | overwrite(Few) | save | restore | sync | upload

test "a buffer matches after each upload" (first: List<Few>, steps: List<Step>, costs: Costs) {
  var heights = SectionedArray<Text, Text, Int>.new(), saved = copy heights
  for key, category in first { heights.insert("{key}", "{category}", -1 - key) }

  var mirror = Mirror<Int>.new(), buffer = List<Int>()
  follower = heights.add_follower()
  for turn, step in steps + [Step.upload] {
    match step {
      :insert(key, category) => heights.insert("{key}", "{category}", turn + 1) catch :duplicate {}
      :remove(key) => heights.remove("{key}")
      :overwrite(key) => if edit heights.edit_value("{key}") is some(value) { value = turn + 1 }
      :save => saved = heights
      :restore => heights.restore(saved)
      :sync => heights.sync(edit mirror, costs)
      :upload => {
        update_buffer(edit heights, follower, edit buffer, costs)
        expect buffer == heights.values()
      }
    }
  }
}
END
stet test --thorough

stet run > output.txt
diff - output.txt <<END
[3, 25, 20] [25, 20]
[3, 25, 20] [3, 25, 20]
[8, 25, 20] [8, 25, 20]
[8, 25, 20, 30] [8, 25, 20, 30]
END

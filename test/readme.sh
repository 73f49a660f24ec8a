#!/bin/sh
# Runs README.md's examples in a new program, as a user who copied them would.
. test/user/setup.sh

# The first example runs by itself, and prints what its comments say.
awk '/^```stet$/ { is_code = 1; next } /^```$/ { exit } is_code' "$package/README.md" > src/main.stet
stet run > output.txt
diff - output.txt <<END
[3, 25, 20] [25, 20]
[3, 25, 20]
[8, 25, 20]
[8, 25, 20, 30]
END

# Its `update_buffer` keeps a buffer right through generated edits and syncs.
cp "$package/test/user/readme.tests.txt" src/main.tests
stet test --thorough

# The examples make one program, but for the upload, which they leave to the reader.
sed -n '/^```stet$/,/^```$/{/^```/!p;}' "$package/README.md" > src/main.stet
cat >> src/main.stet <<'END'
type Offline {}
fn upload(size: Size, parts: [(Size, List<Int>)]) { if parts.size > size { fail Offline {} } }
END
expect_no_guards_in_package

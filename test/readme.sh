#!/bin/sh
# Runs README.md's examples in a new program, as a user who copied them would. They may be shown no
# guard inside the package, and the first one has to keep its buffer right.
. test/user/setup.sh

# The examples make one program, but for the upload, which they leave to the reader.
sed -n '/^```stet$/,/^```$/{/^```/!p;}' "$package/README.md" > src/main.stet
cat >> src/main.stet <<'END'
type Offline {}
fn upload(size: Size, parts: [(Size, List<Int>)]) { if parts.size > size { fail Offline {} } }
END
expect_no_guards_in_package

cp "$package/test/user/readme.tests.txt" src/main.tests
stet test --thorough

stet run > output.txt
diff - output.txt <<END
[3, 25, 20] [25, 20]
[3, 25, 20] [3, 25, 20]
[8, 25, 20] [8, 25, 20]
[8, 25, 20, 30] [8, 25, 20, 30]
END

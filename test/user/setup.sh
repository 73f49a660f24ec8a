# Sourced by the scripts that try the package as a user would. It leaves the shell in a new program
# that has added the package, and removes that program when the script ends.
#
# The Stet files in this folder are copied into that program. Their names end in .txt, or Stet would
# take them for part of the package.
set -e
package=$PWD
program=$(mktemp -d)
trap 'rm -rf "$program"' EXIT
cd "$program"
stet new . tool empty
stet add "$package" local/sectioned

# Without the starter's limits, the program may print.
sed -i '/^limits/,/may run/d' package.stet

# The program has to compile, and may be shown no unproved guard inside the package.
expect_no_guards_in_package() {
  stet check -v > check.txt 2>&1 || { cat check.txt; exit 1; }
  if grep '^deps/' check.txt; then exit 1; fi
}

#!/bin/sh
# A program that claims nothing is released without waiting on any proof about its types. It would
# have to wait if a function with a `proved require` were `pub`, and not `internal`.
. test/user/setup.sh
cp "$package/test/user/every_call.stet.txt" src/main.stet
stet release > release.txt 2>&1 || { cat release.txt; exit 1; }
if grep '^Proved' release.txt; then exit 1; fi

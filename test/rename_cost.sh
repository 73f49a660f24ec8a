#!/bin/sh
# Times renames among few categories and among many, in an optimized build. It panics if a rename
# that passes no section slows down as the categories grow.
set -e
stet build tests/rename_cost.stet -o tmp/rename_cost
tmp/rename_cost > tmp/rename_cost.txt

#!/bin/sh
# Runs renames on a million values in an optimized build. It panics if the renamed values lose their
# order, a mirror doesn't match, or more is copied than has to move.
set -e
stet build bench/rename.stet -o tmp/rename
tmp/rename > tmp/rename.txt

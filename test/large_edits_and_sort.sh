#!/bin/sh
# Runs each kind of edit on a million values in an optimized build. It panics if a sorted section
# differs from a sorted List, the mirror doesn't match, or a key has another's value.
set -e
stet build bench/main.stet -o tmp/bench
tmp/bench > tmp/bench.txt

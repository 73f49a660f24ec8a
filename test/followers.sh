#!/bin/sh
# Runs buffers in flight on a million values in an optimized build. It panics if a mirror doesn't
# match, or gets more than the edits since its last turn.
set -e
stet build bench/followers.stet -o tmp/followers
tmp/followers > tmp/followers.txt

#!/bin/sh
# Runs the full-size scenes in an optimized build. The digests cover every lookup, every reported
# range and the final order, and are the ones that the package gave before it was tuned.
set -e
stet build bench/scene.stet -o tmp/scene
tmp/scene > tmp/scene.txt
diff - tmp/scene.txt <<END
1000000 values in 64 categories: cb170308acd46e56
200000 values in 1000 categories: 04d5684cc4ff9214
END

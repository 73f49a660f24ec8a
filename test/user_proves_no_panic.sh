#!/bin/sh
# A program can ask for a proof that its calls don't panic, for its own types, and be released.
. test/user/setup.sh
cp "$package/test/user/never_panics.stet.txt" src/main.stet
stet release

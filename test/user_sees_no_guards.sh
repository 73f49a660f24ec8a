#!/bin/sh
# A program that makes every call is shown no unproved guard inside the package.
. test/user/setup.sh
cp "$package/test/user/every_call.stet.txt" src/main.stet
expect_no_guards_in_package

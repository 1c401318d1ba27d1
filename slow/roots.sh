#!/bin/sh
# Checks 39 billion roots, which takes a few minutes of processor time.
set -e

. test/build.sh
build slow/roots.stet
"$program"

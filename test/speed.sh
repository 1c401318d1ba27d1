#!/bin/sh
# Fails if the arithmetic, the ball or the survey's lanes have become much slower.
set -e

. test/build.sh
build bench/limits.stet
"$program"

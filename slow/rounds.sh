#!/bin/sh
# Plays two million rounds, which takes about ten minutes of processor time.
set -e

. test/build.sh
build slow/rounds.stet
"$program"

#!/bin/sh
# Plays two million rounds, which takes about ten minutes of processor time.
set -e

work=$(mktemp -d)
trap 'rm -rf "$work"' EXIT
stet build slow/rounds.stet -o "$work/rounds"
"$work/rounds"

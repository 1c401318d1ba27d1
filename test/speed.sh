#!/bin/sh
# Fails if the arithmetic, the ball or the survey's lanes have become much slower.
set -e

work=$(mktemp -d)
trap 'rm -rf "$work"' EXIT
stet build bench/limits.stet -o "$work/limits"
"$work/limits"

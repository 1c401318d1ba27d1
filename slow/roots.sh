#!/bin/sh
# Checks 39 billion roots, which takes a few minutes of processor time.
set -e

work=$(mktemp -d)
trap 'rm -rf "$work"' EXIT
stet build slow/roots.stet -o "$work/roots"
"$work/roots"

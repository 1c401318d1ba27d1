#!/bin/sh
# Checks that the calls on angles are exact for every input. It uses every core, so it gives way to
# the scripts that measure time.
set -e

work=$(mktemp -d)
trap 'rm -rf "$work"' EXIT
stet build check/every_angle.stet -o "$work/every_angle"
nice "$work/every_angle"

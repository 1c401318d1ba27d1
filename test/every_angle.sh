#!/bin/sh
# Checks that the calls on angles are exact for every input. It uses every core, so it gives way to
# the scripts that measure time.
set -e

. test/build.sh
build check/every_angle.stet
nice "$program"

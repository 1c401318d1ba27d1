#!/bin/sh
# Runs the tests as JavaScript, since the rules on answers are for every build. It takes a few
# minutes of processor time.
exec stet test --js

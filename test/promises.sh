#!/bin/sh
# Fails if the rules on allocation don't say that they're for native builds.
! grep -n 'allocat' NOTES.md | grep -v 'native'

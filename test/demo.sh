#!/bin/sh
# Rolls 15 million steps in the optimized demo, and checks that no bit of any path has changed.
set -e

work=$(mktemp -d)
trap 'rm -rf "$work"' EXIT
stet build demo/main.stet -o "$work/golf"

# This takes under 2 seconds of processor time. The limit leaves room for a slow machine.
(ulimit -t 10 && "$work/golf" --survey > "$work/printed")

tail -n 2 "$work/printed" > "$work/summary"
diff - "$work/summary" <<'END'
From here, 72 of 36000 putts drop. Try 351,68,0.
They took 15548025 steps, with the fingerprint 6a693233fe99ff4e.
END

"$work/golf" 351,68,0 | grep -x 'Putt 1 (351,68,0) drops into the cup after 1140 steps.'

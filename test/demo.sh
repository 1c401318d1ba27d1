#!/bin/sh
# Rolls 66 million steps in the optimized demo, and checks that no bit of any path has changed, on
# one core and on all of them.
set -e

. test/build.sh
build demo/main.stet

# Each takes a fraction of a second of processor time. speed.sh has the closer limits.
survey_four_lies() {
  for putts in '' '0,60' '351,68,20' '0,60 30,45'; do
    (ulimit -t 2 && "$program" $putts --survey > "$work/printed")
    tail -n 2 "$work/printed"
  done
}

cat > "$work/expected" <<'END'
From here, 72 of 36000 putts drop. Try 351,68,0.
They took 15548025 steps, with the fingerprint 6a693233fe99ff4e.
From here, 175 of 36000 putts drop. Try 19,52,0.
They took 16591787 steps, with the fingerprint dc8508a837490d04.
From here, 3541 of 36000 putts drop. Try 313,11,0.
They took 16097293 steps, with the fingerprint 4cec251c72058eb6.
From here, 693 of 36000 putts drop. Try 193,22,0.
They took 17431743 steps, with the fingerprint 2437b568a2e9a640.
END

survey_four_lies > "$work/summary"
diff "$work/expected" "$work/summary"
(export STET_CORES=1 && survey_four_lies > "$work/summary")
diff "$work/expected" "$work/summary"

"$program" 351,68,0 | grep -x 'Putt 1 (351,68,0) drops into the cup after 1140 steps.'

# The surveys strike with the sails at 0. This round goes past the windmill with every timing.
for sails in $(seq 0 359); do
  "$program" "351,68,$sails" "0,100,$sails" "180,80,$sails"
done > "$work/rounds"
cksum < "$work/rounds" | grep -x '573454736 783535'

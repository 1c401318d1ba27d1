# Reviews

## 2027-01-06, of ad41dba
**No bug was found.**

### What was tried
- **The package, from a fresh project.** README.md's three examples print what it shows. Every call was compared, in all seven modes, with Python's whole numbers and 320-bit mpmath, on 469,764 sets of inputs. They had the ends of the range, zero divisors, ties of both signs, near-perfect squares, gaps too wide for a number, every multiple of 15 degrees and its neighbors, and long vectors that lie almost on a half step. No answer or printed number differed. A JavaScript build gave the same output on the fifth of them that it was given.
- **Aiming.** 50 million vectors just under 100 long each came back within a step.
- **Speed.** In a loop over 5,000 objects, a blend took 0.7 to 1.03 times as long as one written by hand, with the mode and the fraction constant or not. Ten million calls on angles took 0.3 to 0.6 s, and 0.9 s for `angle_of` on long vectors that `vector` had made, which are close calls.
- **Getting stuck.** Every aim and power, with the sails at 0 to 89, was played from 13 spots at the very edge of the sails that a player can reach. Of those 42 million putts, none got stuck, reached the top speed, or stopped on a slope or under the sails. The longest took 3,056 of the 7,680 steps allowed.
- **The survey.** From 100 lies, by the cup, the sails and the outer walls or at random, its totals, hint and fingerprint were those of playing each putt alone. One survey was also the same with STET_CORES at 1, 2, 3, 4 and 64, and as JavaScript.
- **The command line.** Malformed, signed, huge and non-ASCII putts, a bad putt after one that drops, 50,000 putts in a round, and a watched round, both whole and interrupted.

A WebAssembly build wasn't tried, since the engine at hand couldn't run it.

### Gaps, for the owner to decide
Both follow the rules, so neither is a bug.
- **An angle that keeps growing stops turning.** Angles saturate as any number does. The sine of 32490 is 1, but after an `add` of 360 it's about 0.139. A game that adds a degree in each of 128 steps a second gets there in just over four minutes, and the package has no call that brings an angle back within a turn. README.md now warns of it. Is such a call wanted?
- **Allocation is only checked in the package's own build,** and never for JavaScript. README.md's remedy, a `claim never allocates` in the game, was checked and passed in a fresh project. Is it enough to leave that to each author?

The gap at a wall's corner was tried too. In a million rounds of hard putts, the deepest clip was 0.062 of a tile, which is within README.md's figure, and NOTES.md's rule 6 allows it.

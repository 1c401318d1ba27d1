# Reviews

## 2027-01-06, of ad41dba
**No bug was found.**

### What was tried
- **The package, from a fresh project.** README.md's three examples print what it shows. Every call was compared, in all seven modes, with Python's whole numbers and 320-bit mpmath, on 469,764 sets of inputs. They had the ends of the range, zero divisors, ties of both signs, near-perfect squares, gaps too wide for a number, every multiple of 15 degrees and its neighbors, and long vectors that lie almost on a half step. No answer or printed number differed. A JavaScript build gave the same output on the fifth of them that it was given.
- **Aiming.** 50 million vectors just under 100 long each came back within a step.
- **Speed.** In a loop over 5,000 objects, a blend took 0.7 to 1.03 times as long as one written by hand, with the mode and the fraction constant or not. Ten million calls on angles took 0.3 to 0.6 s, and 0.9 s for `angle_of` on long vectors that `vector` had made, which are close calls.
- **Getting stuck.** Every aim and power, with the sails at 0 to 89, was played from 13 spots at the very edge of the sails that a player can reach. Of those 42 million putts, none got stuck, reached the top speed, or stopped on a slope or under the sails. The longest took 3,056 of the 7,680 steps allowed.
- **The survey.** From 100 lies, by the cup, the sails and the outer walls or at random, its totals, hint and fingerprint were those of playing each putt alone. One survey was also the same with STET_CORES at 1, 2, 3, 4 and 64, and as JavaScript.
- **The command line.** Malformed, signed, huge and non-ASCII putts, a bad putt after one that drops, 50,000 putts in a round, and a watched round, both whole and interrupted.

A WebAssembly build wasn't tried, since the engine at hand couldn't run it.

### Gaps, for the owner to decide
Both follow the rules, so neither is a bug.
- **An angle that keeps growing stops turning.** Angles saturate as any number does. The sine of 32490 is 1, but after an `add` of 360 it's about 0.139. A game that adds a degree in each of 128 steps a second gets there in just over four minutes, and the package has no call that brings an angle back within a turn. README.md now warns of it. Is such a call wanted?
- **Allocation is only checked in the package's own build,** and never for JavaScript. README.md's remedy, a `claim never allocates` in the game, was checked and passed in a fresh project. Is it enough to leave that to each author?

The gap at a wall's corner was tried too. In a million rounds of hard putts, the deepest clip was 0.062 of a tile, which is within README.md's figure, and NOTES.md's rule 6 allows it.

## 2027-01-06, of f1ea0ae
**No bug was found.** This review looked where the one above didn't.

### What was tried
- **Calls that the compiler can simplify.** 530 small loops each made one call with its mode written out, most with a constant or a repeated argument too, such as a divisor of 0, -`epsilon` or `lowest`. On 20,011 edge and random inputs, they matched a model in Python's decimals and mpmath, in plain, `--dev`, `--min`, `--no-avx512` and WebAssembly (`wasm32-wasip1`) builds. So did constants that were worked out from 300 of those inputs as the program was built.
- **A console with no floats and no heap.** Every call was released as a freestanding C library, from a fresh project that claims it never panics, hangs or allocates. Its 2.4 million answers matched the model. It links no allocator, and the calls' machine code has no floating-point instruction.
- **Shipping.** `stet release` passes here, and `stet prove deps` in a project that adds the package. slow/roots.sh finds no wrong root.
- **Order and printing.** All 65,536 fractions, at each end of the range and on each side of zero, sorted and printed exactly, and stayed distinct in a Set.
- **The demo, against a copy of its physics in Python.** 5,000 rounds with 34,939 putts gave the same cards, and the same trails and ball in the picture, in the four native builds. So did the 300 that were played as JavaScript.
- **Getting stuck in a long round.** None of 15 million putts did, in rounds of up to 200 that favored soft putts, the axes and the diagonals. The longest took 2,686 steps.
- **The survey on other builds and under load.** Three lies gave their recorded answers in the four native builds, on one core and under valgrind. So did 240 surveys from the tee, run 24 at a time.
- **Watching in a real terminal.** `--watch` draws cleanly at 80 by 24. It scrolls or garbles in a window that's under 72 by 18, which is too small for the picture and its cursor.

No ARM build was tried, since nothing at hand runs one. The demo can't be built for `wasm32-wasip1`, which has no tasks.

### A gap, for the owner to decide
- **As JavaScript, the calls on angles are slow, and they and `div` allocate.** These are for ten million calls with `:half_even`, on random numbers between -256 and 256. JavaScript and WebAssembly ran in node 22.

  | Call | Native | WebAssembly | JavaScript | Garbage collections in JavaScript |
  |-|-|-|-|-|
  | `sin` | 0.5 s | 1.1 to 1.7 s | 27 to 40 s | 12,287 |
  | `vector` | 0.7 s | 1.7 to 2.2 s | 37 to 45 s | 13,343 |
  | `angle_of` | 0.3 s | 0.5 s | 3.2 to 3.5 s | 1,585 |

  The answers were the same. `div` caused 803 collections, where `add`, `mul`, `sqrt`, `hypot` and `blend` caused 10 or fewer. So a JavaScript game that calls `vector` for 5,000 objects spends about 20 ms on that, which is more than a frame.

  NOTES.md's rules 4 and 12 say that nothing allocates and that those calls take about a second, and they name no target. This isn't counted as a bug, since SPEC.md is about a console with no floats, and README.md leaves JavaScript out of its promise on allocation. But README.md only warns of the survey's speed there. Are those rules meant for native builds alone?

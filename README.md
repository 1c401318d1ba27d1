# fixed
32-bit fixed-point numbers for games on machines with no floating point, with a crazy-golf demo.

A `Fixed` has 16 bits on each side of the binary point, so it runs from -32768 to just under 32768 in steps of 1/65536. Every result is the exact answer, rounded once in the way that you select, and then clamped to that range.

The answers are the same in every build. What's said here of speed and allocation is for native builds, which are machine code, and not for WebAssembly or JavaScript. If your game is built as JavaScript, see [As a script](#as-a-script).

Add the package with `stet add PATH/TO/THIS/FOLDER games/fixed`, and then:

```stet
import games/fixed

fn main() {
  speed = fixed.from_int(3)
  grip = fixed.from_ratio(3, 4, :half_even)
  Console.print("{speed.mul(grip, :half_even)}")          // 2.25
  Console.print("{fixed.one.div(speed, :floor)}")         // 0.3333282470703125
  Console.print("{fixed.one.div(speed, :ceiling)}")       // 0.333343505859375
  Console.print("{fixed.from_int(2).sqrt(:half_even)}")   // 1.414215087890625
  Console.print("{fixed.highest.add(speed)}")             // 32767.9999847412109375
}
```

| Call | What it gives |
|-|-|
| `from_int(n)`, `from_ratio(n, d, rounding)` | A whole number, or the fraction n / d |
| `a.add(b)`, `a.sub(b)`, `a.neg()`, `a.abs()` | These never need rounding |
| `a.mul(b, rounding)`, `a.div(b, rounding)` | A product or a quotient, worked in 64 bits |
| `a.sqrt(rounding)` | A square root, found digit by digit, with digits of about 12 bits |
| `hypot(x, y, rounding)` | A vector's length, even where its squares wouldn't fit |
| `a.to_int(rounding)` | A whole number, as an Int. It isn't clamped, so it can be 32768 |
| `zero`, `one`, `epsilon`, `lowest`, `highest` | Constants. `epsilon` is one step |
| `a.raw`, `Fixed { raw }` | The i32 that counts steps, to save or send |

Numbers compare with `==` and `<`, and `"{a}"` prints the exact value. In a native build, printing is the only thing that allocates. The roots use no floats, and get their first digit from a constant table of 16 KB.

The rounding is Stet's own `Round`:

| Mode | Goes | 2.5 | -2.5 |
|-|-|-|-|
| `:floor` | toward minus infinity | 2 | -3 |
| `:ceiling` | toward plus infinity | 3 | -2 |
| `:down` | toward zero | 2 | -2 |
| `:up` | away from zero | 3 | -3 |
| `:half_down` | to the nearest, and a tie toward zero | 2 | -2 |
| `:half_up` | to the nearest, and a tie away from zero | 3 | -3 |
| `:half_even` | to the nearest, and a tie to the even one | 2 | -2 |

**Dividing by zero** gives `highest` for a positive number, `lowest` for a negative one, and zero for zero. **The root of a negative number** is zero.

## Blends
`blend(start, end, fraction, rounding)` gives start + fraction × (end − start), which is often called a lerp. It takes the **fraction third**, after both ends.

```stet
import games/fixed

fn main() {
  (camera, ball) = (fixed.from_int(10), fixed.from_int(20))
  quarter = fixed.from_ratio(1, 4, :half_even)
  Console.print("{fixed.blend(camera, ball, quarter, :half_even)}")             // 12.5
  Console.print("{fixed.blend(ball, camera, quarter, :half_even)}")             // 17.5
  Console.print("{fixed.blend(camera, ball, fixed.from_int(2), :half_even)}")   // 30
}
```

A fraction outside 0 to 1 carries on along the same line. Angles blend as any other numbers do, so halfway from 350 to 10 is 180.

Only the whole answer is rounded and clamped, so it can differ from `start.add(end.sub(start).mul(fraction, …))`. That rounds the product alone, which can be a step off, and it clamps the gap and the product. Halfway from -30000 to 30000, it gives about -13616 where `blend` gives 0.

## Angles
An angle is an ordinary `Fixed`, in degrees. Zero points along positive x, and 90 along positive y. Any number is a valid angle, and a whole turn more or less changes nothing. This sends a ball toward a cup at a chosen speed:

```stet
import games/fixed

fn main() {
  (ball_x, ball_y) = (fixed.from_int(10), fixed.from_int(20))
  (cup_x, cup_y) = (fixed.from_int(-20), fixed.from_int(60))
  speed = fixed.from_int(15)

  aim = fixed.angle_of(cup_x.sub(ball_x), cup_y.sub(ball_y), :half_even)
  (velocity_x, velocity_y) = fixed.vector(speed, aim, :half_even)
  Console.print("{aim}")                        // 126.869903564453125
  Console.print("{velocity_x}, {velocity_y}")   // -9, 12
}
```

| Call | What it gives |
|-|-|
| `angle.sin(rounding)`, `angle.cos(rounding)` | A sine or a cosine |
| `vector(length, angle, rounding)` | The pair `(x, y)`, with **x first**. They're the length times the true cosine and the true sine, each rounded once and clamped by itself. A negative length points the opposite way |
| `angle_of(x, y, rounding)` | A vector's angle. It takes **x first**, unlike C's `atan2`. The true angle is above -180 and at most 180, but rounding can give -180. The angle of (0, 0) is 0 |
| `angle.wrap_angle()` | The angle with the same direction that's above -180 and at most 180, so -180 gives 180. It never needs rounding |

These are exact too, however close the true answer lies to where the rounding turns. Use `vector` and not `length.mul(angle.sin(…), …)`, which rounds twice, and can be 500 steps off at a length of 1000. If you take the `hypot` and the `angle_of` a vector that's at most 100 long, and make a `vector` from them, all rounded to the nearest, you're back within one step on each axis.

They use no floats. In a native build they never allocate, and their constant tables take 7,972 bytes in all: 5,920 for sines and cosines, and 2,052 for `angle_of`, which uses both.

### Keeping an angle turning
An angle that you keep adding to sticks at the end of the range, as any sum does. So bring it back with `wrap_angle` after each `add`. Then it turns for as long as you play, and never drifts, if it starts above -180 and at most 180, and each step adds up to a whole turn either way.

```stet
import games/fixed

fn main() {
  var sails = fixed.zero
  for _ in 0..10 * 60 * 128 {  // ten minutes, at 128 steps a second
    sails = sails.add(fixed.one).wrap_angle()
  }

  Console.print("{sails}")                   // 120
  Console.print("{sails.sin(:half_even)}")   // 0.86602783203125
}
```

## Crazy golf
    stet build demo/main.stet -o tmp/golf
    tmp/golf 351,68             # a hole in one
    tmp/golf --watch 351,68,20  # the same putt mistimed, as it rolls
    tmp/golf 0,60 100,40        # two putts, one after the other
    tmp/golf --survey           # try 36,000 putts, and get a hint

A putt is an aim in degrees (0 is to the right and 90 is up), a power from 1 to 100, and optionally the angle of the sails as you strike. The arrows point downhill.

`--watch` needs a window of at least 72 columns by 18 rows. In a smaller one, the picture is garbled.

A putt is called off if the ball is still rolling after a minute, or is about to pass through a sail. The ball is then *stuck*, and goes back to where that putt was struck from. The putt still counts. No putt is known to get stuck.

```text
████████████████████████████████████████████████████████████████████████
██            v v v       ██████████████                      < < < < ██
██            v v v                                           < < < < ██
██            v v⣠⠤⠒⠒⠒⠒⠒⠒⠒⠒⠒⠒⠒⠒⠦⢤⣀//                          < < < < ██
██            v⣠⠞⠁v         \\\  //⠙⠒⠲⠤⣄⣀                     < < < < ██
██            ⡴⠁v v            \/@\     ⠈⠉⠙⠒⠦⢤⣀⡀              < < < < ██
██     ●     ⡼⠁ v v            //  \\\         ⠉⠉⠓⠲⠤⢄⣀        < < < < ██
██    ⠙⣄    ⡼⠁                //                      ⠉⠙⠒⠢⠤⣄⣀ < < < < ██
██     ⠘⢦  ⡸⠁                                               ⠈⠉⠓⠲⠤⣄⡀ < ██
██      ⠈⢳⡸⠁              ██████████████                      < < ⠉⠓⠦⣀██
████████████████████████████████████████████████              < < <⣀⡤⠞██
██                                                            ⢀⣠⠤⠖⠋⠁< ██
██                < < < > > >                            ⣀⡠⠴⠒⠋⠉ < < < ██
██     T⠤⠤⣀⣀⣀⡀    < < < > > >                      ⢀⣀⠤⠔⠚⠉⠁    < < < < ██
██           ⠉⠉⠉⠑⠒⠒⠢⠤⠤⢄⣀⣀⡀> >                 ⣀⡠⠤⠒⠋⠉          < < < < ██
██                < < < >⠉⠉⠉⠓⠒⠒⠦⠤⠤⢄⣀⣀⣀⣀⣀⣠⠤⠤⠒⠚⠉⠁ ^ ^           < < < < ██
████████████████████████████████████████████████████████████████████████
Putt 1 (351,68,0) drops into the cup after 1140 steps.
```

## Speed of native builds
These are from a 2.1 GHz Xeon with AVX-512.

| Load | Time | Memory |
|-|-|-|
| bench/game.stet, which moves 5,000 balls for 6,000 frames | 1.0 s on one core | 0.5 MB |
| The survey from the tee, which is 15.5 million steps | 0.06 s on four cores | 10 MB |
| The same with `STET_CORES=1` | 0.16 s | 3 MB |

Ten million calls take about 0.45 s for `sin` or `cos`, 0.6 s for `vector`, 0.4 s for `angle_of` and 0.08 s for `wrap_angle`. About one direction in 35 is a close call for `angle_of`, and takes about three times as long.

A `blend` takes about 5 ns, which is a little less than a `sub`, a `mul` and an `add` together.

The arithmetic is tuned for results that seldom saturate, and is slower where many do. The survey plays 16 putts at once in a vector's lanes (demo/survey/volley.stet), and hashes many stretches of their paths at once too (demo/survey/fingerprint.stet). It takes about twice as long with only AVX2.

## As a script
Built as JavaScript (`stet build --js`), the package gives the same answers, but it allocates, and it's slower. These times are from node 22.

| Call | Ten million take about | Times as long as in a native build |
|-|-|-|
| `sin`, `cos` | 20 to 40 s | 60 to 80 |
| `vector` | 30 to 55 s | 60 to 90 |
| `angle_of` | 3 s | about 10 |
| `wrap_angle` | 0.6 s | about 10 |

So 5,000 calls of `vector` can take longer than a frame.

**Any call that gives a `Fixed` can allocate,** even `add` or `wrap_angle`, since a `Fixed` is a small object there. These calls also allocate big integers, which cost much more:

| Call | When |
|-|-|
| `sin`, `cos`, `vector` | Always. A million calls cause over a thousand garbage collections |
| `angle_of` | Nearly always. A million calls cause about 200 |
| `div`, `from_ratio` | If the dividend's size is 64 or more, or the numerator's is about four million or more |
| `hypot` | If the length is over about 1,448 |
| `mul`, `blend`, `from_int` | Only if the true answer is far out of range |

The demo's ball allocates too, and takes about nine times as long for each step. The survey takes about 15 seconds, since JavaScript has no vectors.

## What's proved
What's said here of the package holds for all inputs and every rounding mode.

**No call** in the first table or the one under Angles panics or loops forever, and nor does `blend`. In a native build, none of them allocates, though that's only checked in this package's own build. To have it checked in your game's native build, put `claim never allocates` on a function that makes those calls. A script's build doesn't check that claim.

**The arithmetic:**
- Each call in the first table gives the exact answer, rounded and clamped as described, with the outcomes given for a zero divisor and a negative root. exact.stet defines those answers. For the roots, the proof rests on a check of each entry in their table, which runs when the program is built.
- In case exact.stet has a mistake, proved.stet states some rules without it. Sums don't wrap, and no product, quotient or root has the wrong sign. A product or a quotient only saturates if its true size is within two steps of 32768, or more. Otherwise it's less than a step from the truth, or at most half a step when it's rounded to the nearest.
- The five constants have their stated values, numbers compare by their values, and a number prints as its exact value, with no zeros at the end of a fraction.

**A blend:**
- It's the exact start + fraction × (end − start), rounded once and clamped.
- Unless the truth is out of range, it's less than a step from it, or at most half a step when it's rounded to the nearest. This too is stated without exact.stet.
- A blend from a number to itself is that number, whatever the fraction.
- It never doubles back. With the same start, end and mode, a larger fraction never gives a smaller answer if the end is above the start, or a larger one if it's below.
- The fractions 0 and 1 give exactly the start and the end, and one between them never gives an answer outside those two.

**The calls on angles:**
- `sin`, `cos`, `vector` and `angle_of` each work from a finer value of their own, such as a sine with 94 binary places, and round and clamp just once. **That this gives the true answer isn't proved.** It's checked, as the next section says.
- Two angles that are a whole number of turns apart give the same sine, cosine and vector.
- `wrap_angle` changes an angle by a whole number of turns, and leaves it above -180 and at most 180. Its sine, its cosine and any vector along it stay the same.
- An angle in that range never sticks or drifts, if each step adds up to a whole turn either way and then calls `wrap_angle`. After any number of steps, it points exactly where the unlimited sum does.
- A length of zero gives (0, 0), a length of 1 gives the cosine and the sine, and a negative length gives the opposite vector, with `:floor` and `:ceiling` swapped.
- Only a vector's direction matters to its angle: multiplying both parts by a positive whole number doesn't change it. The axes, the diagonals and (0, 0) have their exact angles.

These rules don't cover an `add` or a `mul` of yours that saturates, since that changes the direction. `wrap_angle` can't undo that.

**The demo's ball,** which counts as a point, from any start, including one that `Ball.in_motion` makes:
- Its speed is at most 36 tiles a second on each axis, even after a sail has batted it. That's because each step holds it to that limit.
- It's never on a wall of the plan in demo/course.stet, and no step passes over one. A step goes across and then up or down, so a straight line between its ends can clip a corner, by 0.07 of a tile in the worst putt that's known.
- It never passes through a sail: a step that goes under the sails, even in passing, starts and ends between the same two. That's checked on every step, and a ball that would break the rule stays where it was, and is stuck. That a bounce turns it away in time is only tested.
- Every putt ends within 7,680 steps, which is a minute. That too is checked on every step, and doesn't follow from friction.
- A ball only gets stuck after that minute, or while it touches a sail, which means that it's within half a tile of the sail's center line.
- A step of a rolling ball never panics, and in a native build it never allocates.

**A round,** of any putts, leaves the ball either stopped or holed, exactly where it would be if each stuck putt were left out. A ball that's been put back is at rest, and any putt sets it off just as it would have before the stuck one. That doesn't cover what's printed, or a round that panics or is interrupted while it's watched.

**The survey's lanes** (`Volley.play`), which play 16 putts at once, always finish. They give each putt exactly the positions, velocities, number of steps and outcome that it would have alone, from any spot and with the sails at any angle. That doesn't cover a call that panics.

The proofs about sails and lanes rest on checks of the demo's tables, which run when the program is built.

## What's checked on every input that could matter
test/every_angle.sh covers the rest of the angles' exactness, in about 40 seconds of processor time, and the gate runs it. It compares the package with a model in 200-place big integers, check/truth.stet.
- **Sines, cosines and vectors.** For each of the 23,592,960 angles in a turn, the package's cosine and sine are exact where the true ones are 0, ±1/2 or ±1. For all the others, no length comes so close to a whole or a half step that their error could carry it past.
- **The angle of a vector** comes from an estimate, and all 2³¹ + 1 estimates are tried. A close call is settled by comparing the vector with a half step's cosine and sine. For each of the 5,898,241 half steps from 0 to 45 degrees, no vector is so close that their error could put it on the wrong side.

Even the closest input has room for 95 times the error. The search for the closest inputs is proved to find them (check/closest.stet), and each is also run through the real call in every mode. The model's accuracy isn't proved, and nor is the short argument in check/every_angle.stet that joins these checks to the claims.

## What's only tested
- The arithmetic is also tested against a plain version, and slow/roots.sh checks the root of every number.
- That a game gets the same answers as a script. slow/script.sh runs the tests as JavaScript, apart from those of the demo's command line and some of the survey's. The times and allocations there were only measured by hand.
- The calls on angles are also sampled from end to end against the model, on extreme and random inputs.
- Getting back within a step of a target is only sampled. It follows from exactness, by hand: at a length of 100, half a step of angle moves the tip 0.88 of a step, and the two other roundings add at most half a step each.
- A player's putts end by themselves, bounce off the sails and stay under the top speed. slow/rounds.sh plays two million random rounds, in which no ball is stuck or held back.
- The same putt follows the same path. The compiler checks that a step can't read a clock or anything else outside, and tests compare a hash of every step of thousands of putts with a recorded one. Those include putts with each of the 360 timings.
- The survey's choice of putts, its totals and its fingerprint are the same as from playing each putt alone, in whatever order its threads finish. As it runs, it also checks each stretch's starting point against the hash so far.
- The speed of native builds. test/speed.sh times `add`, `sub`, `mul`, `div`, `sqrt`, `hypot`, `blend`, the five calls on angles and `Ball.step` against a little plain arithmetic on the same machine, and fails if one takes two to three times as long as it does today, or the lanes three and a half. It also wants three million calls of `Ball.step` a second, and a `blend` that takes at most one and a half times as long as one that's written by hand. test/demo.sh gives each whole survey 2 seconds of processor time.
- The rest of the demo's physics, its command line and its drawing, including that watched frames fit the window that the help gives. Since no known putt gets stuck, demo/main.tests runs the real game with a rigged strike, and checks the card, the picture and the survey after the minute or a sail has called a putt off.

# fixed
This package gives 32-bit fixed-point numbers to games on machines with no floating point. It comes with a crazy-golf demo.

A `Fixed` runs from -32768 to just under 32768, in steps of 1/65536. Every result is the exact answer, rounded once in the way that you select, and then clamped to that range. The answers are the same in every build.

## Using it
Add the package to your project with `stet add PATH/TO/THIS/FOLDER games/fixed`. Each example here is then a whole program, and its comments show what it prints.

```stet
import games/fixed

fn main() {
  speed = fixed.from_int(3)
  grip = fixed.from_ratio(3, 4, :half_even)
  Console.print("{speed.mul(grip, :half_even)}")          // 2.25
  Console.print("{fixed.one.div(speed, :floor)}")         // 0.3333282470703125
  Console.print("{fixed.one.div(speed, :ceiling)}")       // 0.333343505859375
  Console.print("{fixed.from_int(2).sqrt(:half_even)}")   // 1.414215087890625
  Console.print("{fixed.highest.add(speed)}")             // 32767.9999847412109375
}
```

| Call | What it gives |
|-|-|
| `from_int(n)`, `from_ratio(n, d, rounding)` | A whole number, or the fraction n / d |
| `a.to_int(rounding)` | A whole number as an Int, which can be 32768 |
| `a.add(b)`, `a.sub(b)`, `a.neg()`, `a.abs()` | A sum, a difference, an opposite or a size |
| `a.mul(b, rounding)`, `a.div(b, rounding)` | A product or a quotient |
| `a.sqrt(rounding)` | A square root |
| `hypot(x, y, rounding)` | A vector's length, even where its squares wouldn't fit |
| `zero`, `one`, `epsilon`, `lowest`, `highest` | Constants, of which `epsilon` is one step |
| `a.raw`, `Fixed { raw }` | The i32 that counts steps, to save or send |

Numbers compare with `==` and `<`, and `"{a}"` prints the exact value. Dividing by zero gives `highest` for a positive number, `lowest` for a negative one, and zero for zero. The root of a negative number is zero.

The rounding is Stet's own `Round`:

| Mode | Goes | 2.5 | -2.5 |
|-|-|-|-|
| `:floor` | toward minus infinity | 2 | -3 |
| `:ceiling` | toward plus infinity | 3 | -2 |
| `:down` | toward zero | 2 | -2 |
| `:up` | away from zero | 3 | -3 |
| `:half_down` | to the nearest, and a tie toward zero | 2 | -2 |
| `:half_up` | to the nearest, and a tie away from zero | 3 | -3 |
| `:half_even` | to the nearest, and a tie to the even one | 2 | -2 |

### Blends
`blend(start, end, fraction, rounding)` gives start + fraction × (end − start), which is often called a lerp. A fraction outside 0 to 1 carries on along the same line. Use it instead of `sub`, `mul` and `add`, which round or clamp on the way.

```stet
import games/fixed

fn main() {
  (camera, ball) = (fixed.from_int(10), fixed.from_int(20))
  quarter = fixed.from_ratio(1, 4, :half_even)
  Console.print("{fixed.blend(camera, ball, quarter, :half_even)}")             // 12.5
  Console.print("{fixed.blend(ball, camera, quarter, :half_even)}")             // 17.5
  Console.print("{fixed.blend(camera, ball, fixed.from_int(2), :half_even)}")   // 30
}
```

Repeated blends can stop just short of their target, once what's left to move rounds to nothing. If you start at 10 and keep blending a tenth of the way to 20 with `:half_even`, you stop four steps short.

### Angles
An angle is an ordinary `Fixed`, in degrees, and any number is a valid one. Zero points along positive x, and 90 along positive y. This sends a ball toward a cup at a chosen speed:

```stet
import games/fixed

fn main() {
  (ball_x, ball_y) = (fixed.from_int(10), fixed.from_int(20))
  (cup_x, cup_y) = (fixed.from_int(-20), fixed.from_int(60))
  speed = fixed.from_int(15)

  aim = fixed.angle_of(cup_x.sub(ball_x), cup_y.sub(ball_y), :half_even)
  (velocity_x, velocity_y) = fixed.vector(speed, aim, :half_even)
  Console.print("{aim}")                        // 126.869903564453125
  Console.print("{velocity_x}, {velocity_y}")   // -9, 12
}
```

| Call | What it gives |
|-|-|
| `angle.sin(rounding)`, `angle.cos(rounding)` | A sine or a cosine |
| `vector(length, angle, rounding)` | The pair `(x, y)`, which points the opposite way for a negative length |
| `angle_of(x, y, rounding)` | A vector's angle from -180 to 180, or 0 for (0, 0) |
| `angle.wrap_angle()` | The angle with the same direction that's above -180 and at most 180 |

`angle_of` takes **x first**, unlike C's `atan2`, and only gives -180 by rounding. Use `vector` instead of multiplying a length by a sine, which rounds twice and can be hundreds of steps off.

Angles blend as other numbers do, so halfway from 350 to 10 is 180. To turn the short way, blend from `from` to `from.add(to.sub(from).wrap_angle())`.

An angle that you keep adding to sticks at the end of the range, as any sum does. So call `wrap_angle` after each `add`:

```stet
import games/fixed

fn main() {
  var sails = fixed.zero
  for _ in 0..10 * 60 * 128 {  // ten minutes, at 128 steps a second
    sails = sails.add(fixed.one).wrap_angle()
  }

  Console.print("{sails}")                   // 120
  Console.print("{sails.sin(:half_even)}")   // 0.86602783203125
}
```

### Speed of native builds
Speed and allocation are only promised for native builds, which are machine code, and not for WebAssembly or JavaScript. In a native build, only printing allocates. To have that checked in your game, put `claim never allocates` on a function that makes the calls.

On a 2.1 GHz Xeon, a `mul` or a `blend` takes about 5 ns, a `div` or a `wrap_angle` 9 ns, a root 20 ns, and the other calls on angles 35 to 60 ns. They're slower where many results saturate. The constant tables take 16 KB for roots and 8 KB for angles.

### As a script
Built as JavaScript (`stet build --js`), any call that gives a `Fixed` can allocate. The calls on angles and large quotients cost the most, since they work in big integers there. `sin`, `cos` and `vector` are 60 to 90 times slower than in a native build, so 5,000 calls can take longer than a frame. `angle_of`, `wrap_angle` and the demo's ball are about 10 times slower.

## The demo
Run these from this folder:

    stet build demo/main.stet -o tmp/golf
    tmp/golf 351,68             # a hole in one
    tmp/golf --watch 351,68,20  # the same putt mistimed, as it rolls
    tmp/golf 0,60 100,40        # two putts, one after the other
    tmp/golf --survey           # try 36,000 putts, and get a hint

A putt is an aim in degrees (0 is to the right and 90 is up), a power from 1 to 100, and optionally the angle of the sails as you strike. The arrows point downhill. `--watch` needs a window of at least 72 columns by 18 rows.

```text
████████████████████████████████████████████████████████████████████████
██            v v v       ██████████████                      < < < < ██
██            v v v                                           < < < < ██
██            v v⣠⠤⠒⠒⠒⠒⠒⠒⠒⠒⠒⠒⠒⠒⠦⢤⣀//                          < < < < ██
██            v⣠⠞⠁v         \\\  //⠙⠒⠲⠤⣄⣀                     < < < < ██
██            ⡴⠁v v            \/@\     ⠈⠉⠙⠒⠦⢤⣀⡀              < < < < ██
██     ●     ⡼⠁ v v            //  \\\         ⠉⠉⠓⠲⠤⢄⣀        < < < < ██
██    ⠙⣄    ⡼⠁                //                      ⠉⠙⠒⠢⠤⣄⣀ < < < < ██
██     ⠘⢦  ⡸⠁                                               ⠈⠉⠓⠲⠤⣄⡀ < ██
██      ⠈⢳⡸⠁              ██████████████                      < < ⠉⠓⠦⣀██
████████████████████████████████████████████████              < < <⣀⡤⠞██
██                                                            ⢀⣠⠤⠖⠋⠁< ██
██                < < < > > >                            ⣀⡠⠴⠒⠋⠉ < < < ██
██     T⠤⠤⣀⣀⣀⡀    < < < > > >                      ⢀⣀⠤⠔⠚⠉⠁    < < < < ██
██           ⠉⠉⠉⠑⠒⠒⠢⠤⠤⢄⣀⣀⡀> >                 ⣀⡠⠤⠒⠋⠉          < < < < ██
██                < < < >⠉⠉⠉⠓⠒⠒⠦⠤⠤⢄⣀⣀⣀⣀⣀⣠⠤⠤⠒⠚⠉⠁ ^ ^           < < < < ██
████████████████████████████████████████████████████████████████████████
Putt 1 (351,68,0) drops into the cup after 1140 steps.
```

A putt is called off if the ball is still rolling after a minute, or is about to pass through a sail. The ball is then *stuck*, and goes back to rest where it was struck from. The putt still counts. No putt is known to get stuck.

## Finding your way around
To see a game use the package, read demo/plane.stet for its vectors, demo/ball.stet for its physics, and then demo/main.stet. The course, the windmill and the screen are beside them. You can skip demo/survey/, which only makes `--survey` fast, and any folder named proofs/.

To change the package, start with fixed.stet and angles.stet, which have every public call, and NOTES.md, which has the rules. They work through rounding.stet, root.stet, circle.stet and slope.stet. exact.stet defines the right answers, and proved.stet states more rules without it. A file's tests are in the .tests file of the same name.

Run the checks from this folder too:

    stet test                        # the tests, as you work
    stet prove --thorough            # the proofs
    stet test --thorough --scripts   # the tests in full, and the scripts in test/
    slow/roots.sh                    # the root of every number
    slow/rounds.sh                   # two million random rounds
    slow/script.sh                   # most of the tests, as JavaScript

A change has to pass the second and the third. Each script in slow/ needs some minutes. To time a change, build and run bench/limits.stet or bench/game.stet.

## What's proved
These hold of **the package** for all inputs and every rounding mode:
- No call panics or loops forever, and in a native build none allocates. That leaves out printing and comparing.
- The arithmetic, the roots and `blend` give the exact answer, rounded and clamped as described. The constants, comparisons and printed values are right too.
- A blend never doubles back as its fraction grows, and one from a number to itself stays there. The fractions 0 and 1 give its ends, and those between never overshoot.
- Whole turns don't change a sine, a cosine or a vector, and a vector's size doesn't change its angle. The axes and the diagonals have their exact angles.
- `wrap_angle` only adds or takes away whole turns, and its answer is in its range. An angle in that range never sticks or drifts, if you keep adding up to a turn either way and wrapping it.
- `sin`, `cos`, `vector` and `angle_of` round and clamp just once, from a finer value of their own. That this gives the true answer is only tested.

These hold of **the demo**, where the ball counts as a point:
- The ball's speed is held to 36 tiles a second on each axis. A step of the ball never panics, and in a native build it never allocates.
- The ball never passes over a wall. A step goes across and then up or down, so a straight line between its ends can clip a corner.
- The ball never passes through a sail, and every putt ends within a minute. Both are checked on every step, and a ball that would break either is stuck. It only gets stuck after that minute, or while it touches a sail.
- A round leaves the ball exactly where it would be if each stuck putt were left out.
- The survey plays 16 putts at once, and gives each the path and the outcome that it would have alone.

The last two don't cover a run that panics or is interrupted. Some proofs rest on checks of constant tables, which run when the program is built.

## What's only tested
- Every sine, cosine, vector and angle is the true one. test/every_angle.sh tries every angle, with the input that comes closest to being rounded wrongly, against a model in big integers. The search for that input is proved. The model isn't, and nor is the argument in check/every_angle.stet that this is enough.
- If you take the `hypot` and the `angle_of` a vector that's at most 100 long, and make a `vector` from them, all rounded to the nearest, you're back within one step on each axis.
- A game gets the same answers as a script. Its speed and allocation there were only measured by hand.
- The same putt always follows the same path. The tests compare thousands of paths with recorded hashes.
- A player's putts end by themselves, bounce off the sails and stay under the top speed.
- The survey's choice of putts, totals, hint and fingerprint are those of playing each putt alone, on any number of cores.
- A native build is fast. test/speed.sh fails if a timed call becomes two or three times slower, or the ball manages fewer than three million steps a second.
- The rest of the demo's physics, its command line and its drawing work as described.

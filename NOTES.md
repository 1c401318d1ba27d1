# Notes

## Open questions
There are none.

## Rules that must always hold
The rules on speed and allocation are for native builds, which are machine code, and not for WebAssembly or JavaScript. All the other rules are for every build.

### The package
1. Every answer is the exact one, rounded once in the way that I asked and then clamped to the range, with nothing rounded or clamped on the way. That goes for negative numbers and ties, for a blend whose gap or product wouldn't fit in a number, and for a sine, a cosine, a part of a vector or an angle, however close it lies to where the rounding turns.
2. A number that gets too big sticks at the end of the range. It never wraps around or changes its sign.
3. No numbers can crash or hang my game, not even a division by zero or the root of a negative number.
4. In a native build, the arithmetic and the calls on angles never allocate.
5. In a native build, ten million of any one call on angles take about a second or less on ordinary inputs, and a blend takes about as long as the difference, the product and the sum that I'd write by hand.
6. The calls on angles use no floats in the package's own code, and their tables take 32 KB at most in all.
7. A blend from a number to itself is that number, whatever the fraction.
8. A blend never doubles back. With the same start, end and mode, a larger fraction never gives a smaller answer if the end is above the start, or a larger one if it's below.
9. I hit what I aim at. If I take the length and the angle of a vector that's at most 100 long, and make a vector from them, all rounded to the nearest, I'm back within one step on each axis.
10. A whole turn more or less never changes a sine, a cosine or a vector, in any mode. Bringing an angle back within a turn only changes it by whole turns, and always leaves it above -180 and at most 180.
11. An angle that's within that range keeps turning for as long as I play, and never drifts, if I add up to a whole turn either way in each step, and bring it back each time.

### The demo
12. The same putt always follows the same path, bit for bit.
13. The ball never goes through a wall or a sail, and every putt comes to an end. The ball is a point that goes across and then up or down in each step, and this rule is about that path, and not the straight line between two positions.
14. A stuck putt costs me that one stroke and nothing else. The rest of my round goes exactly as if I hadn't played it.
15. In a native build, a few million steps of the ball take about a second.

## Other rules, all of the demo
- The ball takes 128 steps a second, and the sails turn counterclockwise by one degree a step.
- Each putt sets the sails' angle, which is 0 if it's left out. The survey only tries that angle.
- The ball can't stop on a slope or under the sails, and it skips the cup at 8 tiles a second or more.
- A ball is about to pass through a sail, and so is stuck, if its next step would go under the sails and meet a sail's center line, even just beyond its tip.
- A stuck putt keeps its number. Its line is `Putt N (AIM,POWER,SAILS) gets stuck after S steps, and goes back to (X, Y).` S includes the step that called it off, and X and Y print as they do for a ball that stops.
- If the last putt is stuck, the picture shows its trail, the sails as they stood when it was called off, and the ball back on its spot.
- The survey starts from where the ball lies, even if it was put back there, and counts a stuck putt as a miss.
- The survey uses every core, unless STET_CORES limits it. Its answer is the same on any number.
- Putts after the one that drops are listed as not needed, and there's then no survey.
- A putt's numbers may have leading zeros. A putt that's malformed or out of range, or an unknown option, is refused on standard error before any putt is played, with exit code 2.

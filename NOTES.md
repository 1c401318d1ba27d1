# Notes

## Open questions
There are none. README.md gives the choices that SPEC.md leaves to the builder.

## Rules that must always hold
The rules on speed and allocation are for native builds, which are machine code. All the other rules are for every build, even one as a script.

1. Every answer is the exact one, rounded once in the way that I asked and then clamped to the range. That goes for negative numbers and ties too.
2. A number that gets too big sticks at the end of the range. It never wraps around or changes its sign.
3. No numbers can crash or hang my game, not even a division by zero or the root of a negative number.
4. In a native build, the arithmetic never allocates.
5. The same putt always follows the same path, bit for bit.
6. The ball never goes through a wall or a sail, and every putt comes to an end. The ball is a point that goes across and then up or down in each step, and this rule is about that path. So clipping a wall's corner, on a straight line between two positions, isn't a bounce.
7. In a native build, a few million steps of the ball take about a second.
8. A stuck putt costs me that one stroke and nothing else. The rest of my round goes exactly as if I hadn't played it.
9. Every sine, cosine, part of a vector and angle is the exact one, rounded once in the way that I asked and then clamped, however close it lies to where the rounding turns.
10. I hit what I aim at. If I take the length and the angle of a vector that's at most 100 long, and make a vector from them, all rounded to the nearest, I'm back within one step on each axis.
11. A whole turn more or less never changes a sine, a cosine or a vector.
12. The calls on angles use no floats, and their tables take 32 KB at most in all. In a native build, they never allocate, and on ordinary inputs ten million of any one take about a second or less.
13. A blend from a number to itself is that number, whatever the fraction.
14. A blend never doubles back. With the same start, end and mode, a larger fraction never gives a smaller answer if the end is above the start, or a larger one if it's below.
15. A blend is one answer under rule 1: the start plus the fraction times the gap, with nothing rounded or clamped on the way, even where the gap or the product wouldn't fit in a number.
16. In a native build, a blend takes about as long as the difference, the product and the sum that I'd write by hand.
17. Bringing an angle back within a turn changes it by a whole number of turns, and always leaves it above -180 and at most 180. So its sine, its cosine and any vector along it stay the same, in every mode.
18. An angle that's within that range keeps turning for as long as I play, and never drifts, if I add up to a whole turn either way in each step, and bring it back each time.

## Other rules, all of the demo
- The ball takes 128 steps a second, and the sails turn counterclockwise by one degree a step.
- Each putt sets the sails' angle, which is 0 if it's left out. The survey only tries that angle.
- The ball can't stop on a slope or under the sails, and it skips the cup at 8 tiles a second or more.
- The ball's speed is limited to 36 tiles a second on each axis.
- A ball that's still rolling after a minute, or whose next step would go under the sails and meet a sail's center line, even just beyond its tip, is stuck. That calls off the putt. The survey counts it as a miss.
- A stuck ball goes back to exactly where that putt was struck from, and is at rest there. The next putt, or the survey, starts from that spot.
- A stuck putt counts, and keeps its number. Its line is `Putt N (AIM,POWER,SAILS) gets stuck after S steps, and goes back to (X, Y).` S includes the step that called it off, and X and Y print as they do for a ball that stops.
- If the last putt is stuck, the picture shows its trail, the sails as they stood when it was called off, and the ball back on its spot.
- The survey uses every core, unless STET_CORES limits it. Its answer is the same on any number.
- Putts after the one that drops are listed as not needed, and there's then no survey.
- A putt that's malformed or out of range is refused before any is played, with exit code 2.

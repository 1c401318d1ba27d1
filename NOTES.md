# Notes

## Open questions
- SPEC.md wants the square root found digit by digit, and doesn't give a base. The package takes that to allow digits of about 12 bits, with the first from a table. One bit at a time gives the same answers, and makes the timed game nearly three times slower, though the ball would still take about 9 million steps a second. Does the table's method count as digit by digit?
- Slopes and sails add speed, so rule 6 isn't proved from the physics alone. It's enforced by a top speed and by calling off a stuck ball, as below. SPEC.md asks for neither, and no known putt meets them. Is going back to the tee the right outcome for a stuck ball?
- Rule 6 takes the ball to be a point that goes across and then up or down in each step. A straight line between two of its positions can clip a wall's corner, as README.md says. Should that be a bounce? It would change the recorded paths.

SPEC.md leaves its other choices to the builder, and README.md gives them.

## Rules that must always hold
1. Every answer is the exact one, rounded once in the way that I asked and then clamped to the range. That goes for negative numbers and ties too.
2. A number that gets too big sticks at the end of the range. It never wraps around or changes its sign.
3. No numbers can crash or hang my game, not even a division by zero or the root of a negative number.
4. The arithmetic never allocates.
5. The same putt always follows the same path, bit for bit.
6. The ball never goes through a wall or a sail, and every putt comes to an end.
7. A few million steps of the ball take about a second.

## Other rules, all of the demo
- The ball takes 128 steps a second, and the sails turn counterclockwise by one degree a step.
- Each putt sets the sails' angle, which is 0 if it's left out. The survey only tries that angle.
- The ball can't stop on a slope or under the sails, and it skips the cup at 8 tiles a second or more.
- The ball's speed is limited to 36 tiles a second on each axis.
- A ball that's still rolling after a minute, or whose next step would go under the sails and meet a sail's center line, even just beyond its tip, is stuck. That ends the putt, and the ball goes back to the tee. The survey counts it as a miss.
- The survey uses every core, unless STET_CORES limits it. Its answer is the same on any number.
- Putts after the one that drops are listed as not needed, and there's then no survey.
- A putt that's malformed or out of range is refused before any is played, with exit code 2.

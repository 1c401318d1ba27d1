// The limits that README.md promises for the ball. Only claims, proofs and tests use this module.
//
// They repeat ball.stet's constants on purpose, and mustn't be worked out from them. A claim that
// used the code's own limit would still hold after a slip in that limit.

// A putt ends within a minute, at 128 steps a second.
pub const most_steps = 60 * 128

// The limit on each part of a velocity is 36 tiles a second. This is that in raw units.
pub const top_speed = 36 * 65536

// How many raw units a ball at that speed goes along each axis in one step.
pub const longest_travel = top_speed / 128

// Plays 16 putts side by side, one in each lane of a vector, and keeps their paths.
//
// The lanes only know how to coast. When a ball may have met a wall, a sail or the cup, or is about
// to stop, that step is done again by a real Ball.
part proofs/volley

import fixed
import masks
import ../ball { Ball, Putt }
import ./coasting
import ../course
import ./motion { Motion }
import ./near_sails
import ./patches
import ../plane { Degrees, Vec, of_raw }
import ../windmill

pub const lanes = 16
type Lane = Int where 0 <= it < lanes

// A raw value for each ball.
type Row = [i32; lanes]
const zeros: Row = [0; lanes]

// The paths are kept in two groups, since 8 is as many as the fingerprint takes at once.
pub const group_size = lanes / 2
type Member = Int where 0 <= it < group_size

// A group's x, y, and velocity in x and y, at one moment.
pub data Frame { rows: [[i32; group_size]; 4] = [[0; group_size]; 4] }

fn Frame.position(self, member: Member) -> Vec { of_raw(@rows[0][member], @rows[1][member]) }
fn Frame.velocity(self, member: Member) -> Vec { of_raw(@rows[2][member], @rows[3][member]) }

pub data Group {
  frames: List<Frame> = [Frame {}],             // the strike, and then each step
  steps: [Size; group_size] = [0; group_size],  // 0 for a lane with no putt
}

// The frames after each step. A ball's part of them means nothing past its own last step.
pub fn Group.path(self) -> [Frame] { @frames[1..] }

// The patch that each ball is on, and what its slope adds to a velocity in a step.
data Ground {
  left: Row = zeros,
  top: Row = zeros,
  right: Row = zeros,
  bottom: Row = zeros,
  pull_x: Row = zeros,
  pull_y: Row = zeros,
}

// One volley can be played again and again, and reuses its memory.
pub type Volley {
  pub readonly putts: List<Putt> = [],
  pub readonly groups: [Group; 2] = [Group {}, Group {}],
  pub readonly is_holed: [Bool; lanes] = [false; lanes],
  ground: Ground = Ground {},
  estimates: Row = zeros,  // of each ball's speed
  rolling: u16 = 0,        // a bit for each lane
}

// Room for this many steps is set aside, since a list that grew would leave its old copies behind.
// Only the part that's used takes memory, and a longer putt still works.
pub const reserved_steps = 4096

pub fn Volley.new() -> Volley {
  var volley = Volley {}
  for edit group in volley.groups { group.frames.reserve(reserved_steps) }
  volley
}

pub fn Volley.steps(self, lane: Lane) -> Size {
  @groups[lane / group_size].steps[lane % group_size]
}

// A lane's position and velocity in each frame.
pub spec fn Volley.path_of(self, lane: Lane) -> List<(Vec, Vec)> {
  @groups[lane / group_size].frames.map(
    frame => (frame.position(lane % group_size), frame.velocity(lane % group_size))
  )
}

// Whether a path begins with this many moments of a real ball's.
pub spec fn follows(start: Ball, path: [(Vec, Vec)], count: Int) -> Bool {
  count <= path.size and every step in 0..count {
    path[step] == (start.after(step).position, start.after(step).velocity)
  }
}

// Whether a real ball's putt takes this path and this many steps, and ends in this way.
pub spec fn is_whole_putt(start: Ball, path: [(Vec, Vec)], steps: Int, is_holed: Bool) -> Bool {
  if steps < 0 { return false }
  end = start.after(steps)
  follows(start, path, steps + 1)
    and end.state != :rolling
    and end.steps == steps
    and is_holed == (end.state is :holed)
}

pub fn Volley.play(edit self, lie: Ball, take putts: List<Putt>) {
  require lie.state is :stopped, 1 <= putts.size <= lanes
  require putts.all(putt => putt.sails == putts[0].sails)  // The balls share one windmill.

  claim terminates
  claim @putts == old putts
  claim every lane, putt in @putts {
    is_whole_putt(lie.struck(putt), @path_of(lane), @steps(lane), @is_holed[lane])
  }

  claim every lane in @putts.size..lanes { @steps(lane) == 0 }

  sails = putts[0].sails
  starts: Starts = proof_only(putts.map(putt => lie.struck(putt)))
  @strike(lie, putts)
  while @rolling != 0 {
    // Every lane is right so far, and none waits for a review.
    invariant @keeps_up(starts, 0, 0)
    decreases ball.most_steps + 1 - @groups[0].frames.size

    (strayed, doubtful) = @coast(sails, starts)
    var waiting = u64(strayed | doubtful)
    while waiting != 0 {
      invariant waiting < 1 << lanes and @keeps_up(starts, waiting, doubtful)
      decreases waiting

      lane = masks.first_set_bit(waiting)
      waiting = masks.clear_first_set_bit(waiting)
      @review_step(
        lane,
        is_doubtful: (doubtful >> lane) & 1 == 1,
        sails: sails,
        start: proof_only(starts[lane]),
      )
    }
  }

  @putts = putts
}

// Each lane's ball as it was struck.
type Starts = ProofOnly<List<Ball>>

// Forgets the last putts, and puts these into the first frame.
fn Volley.strike(edit self, lie: Ball, putts: [Putt]) {
  require lie.state is :stopped, putts.size <= lanes

  claim @has_struck(lie, putts, putts.size)

  @clear()
  for lane, putt in putts {
    invariant @has_struck(lie, putts, lane)

    var ball = lie
    ball.strike(putt)
    @put(lane, ball)
    prove @track(lane).is_right(lie.struck(putt))
  }
}

fn Volley.clear(edit self) {
  claim @has_frames(1) and every k in 0..lanes { @track(k).is_unused() }

  for edit group in @groups {
    group.frames.clear()
    group.frames.push(Frame {})
    group.steps = [0; group_size]
  }

  @is_holed = [false; lanes]
  @rolling = 0
}

// Keeps the lane's last step if it only crossed to another patch, and otherwise does it again.
fn Volley.review_step(
  edit self,
  lane: Lane,
  is_doubtful: Bool,
  sails: Degrees,
  start: ProofOnly<Ball>,
) {
  proved require is_start(start, sails), @track(lane).awaits_review(start, is_doubtful)

  claim @track(lane).is_right(start) and @only_changed(old self, lane)

  frames = @groups[lane / group_size].frames
  (before, member) = (frames.size - 2, lane % group_size)
  from = frames[before].position(member)
  to = frames[before + 1].position(member)
  velocity = frames[before].velocity(member)
  if not is_doubtful and course.is_clear(from, to) {
    @ground.put(lane, to)
    return
  }

  var ball = Ball.in_motion(from, velocity, (sails + before) % 360, steps: before)
  ball.step()
  prove ball == start.after(before + 1)
  @put(lane, ball)
}

// Puts a ball into the latest frame.
fn Volley.put(edit self, lane: Lane, ball: Ball) {
  claim @track(lane).replaces((old self).track(lane), ball) and @only_changed(old self, lane)

  edit group = @groups[lane / group_size]
  (step, member) = (group.frames.size - 1, lane % group_size)
  for at, part in [ball.position.x, ball.position.y, ball.velocity.x, ball.velocity.y] {
    group.frames[step].rows[at][member] = part.raw
  }

  if ball.state is :rolling {
    @ground.put(lane, ball.position)
    @estimates[lane] = ball.velocity.length().raw
    @rolling |= u16(1) << lane
  } else {
    group.steps[member] = step
    @rolling &= ~(u16(1) << lane)
    @is_holed[lane] = ball.state is :holed
  }
}

fn Ground.put(edit self, lane: Lane, point: Vec) {
  claim @of(lane).suits(point)
  claim every other in 0..lanes { other == lane or @of(other) == (old self).of(other) }

  patch = patches.patch_at(point)
  pull = motion.pull_at(point)
  @left[lane] = fixed.from_int(patch.left).raw
  @top[lane] = fixed.from_int(patch.top).raw
  @right[lane] = fixed.from_int(patch.right).raw
  @bottom[lane] = fixed.from_int(patch.bottom).raw
  @pull_x[lane] = pull.x.raw
  @pull_y[lane] = pull.y.raw
}

// Adds frames until a rolling ball needs a look. Returns the lanes that left their patches in the
// last frame, and those whose step there may be wrong for some other reason.
simd fn Volley.coast(edit self, sails: Degrees, starts: Starts) -> (u16, u16) {
  proved require @keeps_up(starts, 0, 0), every start in starts { is_start(start, sails) }
  proved require @rolling != 0

  claim @keeps_up(starts, result.0 | result.1, result.1)
  claim (old self).groups[0].frames.size < @groups[0].frames.size <= ball.most_steps + 1

  var step = @groups[0].frames.size - 1
  var motions = Motions {
    x: @row(step, 0),
    y: @row(step, 1),
    vx: @row(step, 2),
    vy: @row(step, 3),
    estimates: @estimates,
  }

  (ground, rolling) = (@ground, @rolling)
  is_sloping = ground.slopes_under(rolling)
  proof rolling_has_time_left(self, starts, sails)
  loop {
    invariant @keeps_up(starts, 0, 0) and @has_frames(step + 1)
    invariant every k in 0..lanes { motions.get(k) == @track(k).latest() }
    invariant (old self).groups[0].frames.size <= step + 1 <= ball.most_steps
    decreases ball.most_steps - step

    spec earlier = self
    spec before = motions
    step += 1
    var doubtful = motions.step(ground, is_sloping, rolling, (sails + step) % 360)
    @add_frame(motions)
    if step == ball.most_steps { doubtful = rolling }
    strayed = ~masks.bitmask_x16(k => ground.has(k, motions.x[k], motions.y[k]))
    prove every k in 0..min(starts.size, lanes) {
      is_start(starts[k], sails) and earlier.track(k).is_right(starts[k])
    }

    prove every k in 0..lanes {
      earlier.track(k).latest() == before.get(k) and earlier.track(k).plot == ground.of(k)
    }

    prove every k in 0..lanes {
      has(strayed, k) == not ground.of(k).has(of_raw(motions.x[k], motions.y[k]))
    }

    prove every k in 0..min(starts.size, lanes) {
      (not has(rolling, k) or @track(k).awaits_review(starts[k], has(doubtful, k)))
        and ((has(rolling, k) and (has(strayed, k) or has(doubtful, k)))
          or @track(k).is_right(starts[k]))
    } by {
      coasting_keeps_up(
        earlier.track(k),
        starts[k],
        sails,
        before.after_pull(k, ground, is_sloping),
        has(doubtful, k),
      )
    }

    if rolling & (strayed | doubtful) != 0 { return (rolling & strayed, rolling & doubtful) }
  }
}

inline fn Volley.add_frame(edit self, motions: Motions) {
  claim every at in 0..2 {
    @groups[at].frames.size == (old self).groups[at].frames.size + 1
  }

  claim every k in 0..lanes { @track(k) == (old self).track(k).then(motions.get(k)) }

  @groups[0].frames.push(motions.frame(0))
  @groups[1].frames.push(motions.frame(group_size))
  @estimates = motions.estimates
}

inline fn Volley.row(self, step: Int, part: Int) -> Row {
  claim every k in 0..lanes {
    result[k] == @groups[k / group_size].frames[step].rows[part][k % group_size]
  }

  (first, second) = (@groups[0].frames[step].rows[part], @groups[1].frames[step].rows[part])
  var row = zeros
  for k in 0..group_size { row[k] = first[k] }
  for k in 0..group_size { row[group_size + k] = second[k] }
  row
}

// Every lane's Motion, with a row for each part.
data Motions { x: Row, y: Row, vx: Row, vy: Row, estimates: Row }

inline fn Motions.get(self, k: Lane) -> Motion {
  Motion { x: @x[k], y: @y[k], vx: @vx[k], vy: @vy[k], estimate: @estimates[k] }
}

inline fn Motions.set(edit self, k: Lane, to: Motion) {
  (@x[k], @y[k], @vx[k], @vy[k], @estimates[k]) = (to.x, to.y, to.vx, to.vy, to.estimate)
}

// Returns the lanes whose step may be wrong, even if it meets no wall.
inline fn Motions.step(
  edit self,
  ground: Ground,
  is_sloping: Bool,
  rolling: u16,
  angle: Degrees,
) -> u16 {
  claim every k in 0..lanes {
    @get(k) == (old self).after_pull(k, ground, is_sloping).coasted()
  }

  claim every k in 0..lanes {
    if has(rolling, k) and not has(result, k) {
      motion.is_sure((old self).after_pull(k, ground, is_sloping), angle)
    }
  }

  by_sails = @near_sails(rolling, angle)
  if is_sloping { @pull(ground) }
  coasters = masks.bitmask_x16(k => coasting.can_coast(@vx[k], @vy[k]))
  @coast()
  by_sails | ~coasters | masks.bitmask_x16(k => @get(k).is_near_cup())
}

inline fn Motions.near_sails(self, rolling: u16, angle: Degrees) -> u16 {
  claim every k in 0..lanes {
    if has(rolling, k) and @get(k).is_near_sails(angle) { has(result, k) }
  }

  if rolling & masks.bitmask_x16(k => near_sails.is_in_reach(@x[k], @y[k])) == 0 { return 0 }
  along = windmill.sail(angle, 0)
  masks.bitmask_x16(k => near_sails.may_touch(along, @x[k], @y[k]))
}

inline fn Motions.pull(edit self, ground: Ground) {
  claim every k in 0..lanes { @get(k) == (old self).after_pull(k, ground, true) }

  for k in 0..lanes { @set(k, @get(k).pulled(ground.pull_x[k], ground.pull_y[k])) }
}

inline fn Motions.coast(edit self) {
  claim every k in 0..lanes { @get(k) == (old self).get(k).coasted() }

  for k in 0..lanes { @set(k, @get(k).coasted()) }
}

inline fn Motions.frame(self, first: Lane) -> Frame {
  require first == 0 or first == group_size

  claim every k in 0..group_size {
    result.position(k) == of_raw(@x[first + k], @y[first + k])
      and result.velocity(k) == of_raw(@vx[first + k], @vy[first + k])
  }

  rows = [@x, @y, @vx, @vy]
  var frame = Frame {}
  for part in 0..4 {
    for k in 0..group_size { frame.rows[part][k] = rows[part][first + k] }
  }

  frame
}

inline fn Ground.slopes_under(self, rolling: u16) -> Bool {
  claim result or every k in 0..lanes { not has(rolling, k) or @of(k).pull == plane.still }

  rolling & masks.bitmask_x16(k => @pull_x[k] | @pull_y[k] != 0) != 0
}

inline fn Ground.has(self, lane: Lane, x: i32, y: i32) -> Bool {
  (@left[lane] <= x) & (x < @right[lane]) & (@top[lane] <= y) & (y < @bottom[lane])
}

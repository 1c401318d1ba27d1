// Plays 16 putts side by side, one in each lane of a vector, and keeps their paths.
//
// The lanes only know how to coast. When a ball may have met a wall, a sail or the cup, or is about
// to stop, that step is done again by a real Ball.
import fixed
import masks
import ./ball { Ball, Putt }
import ./coasting
import ./course
import ./motion { Motion }
import ./plane { Degrees, Vec, magnitude, vector }
import ./windmill

pub const lanes = 16
type Lane = Int where 0 <= it < lanes

// A raw value for each ball.
type Row = [i32; lanes]
const zeros: Row = [0; lanes]

// The paths are kept in two groups, since 8 is as many as the fingerprint takes at once.
pub const group_size = lanes / 2
type Member = Int where 0 <= it < group_size

// A group's x, y, and velocity in x and y, at one moment.
pub data Frame { rows: [[i32; group_size]; 4] = [[0; group_size]; 4] }

fn Frame.position(self, member: Member) -> Vec { vector(@rows[0][member], @rows[1][member]) }
fn Frame.velocity(self, member: Member) -> Vec { vector(@rows[2][member], @rows[3][member]) }

pub data Group {
  frames: List<Frame> = [Frame {}],             // the strike, and then each step
  steps: [Size; group_size] = [0; group_size],  // 0 for a lane with no putt
}

// The frames after each step. A ball's part of them means nothing past its own last step.
pub fn Group.path(self) -> [Frame] { @frames[1..] }

// The patch that each ball is on, and what its slope adds to a velocity in a step.
data Ground {
  left: Row = zeros,
  top: Row = zeros,
  right: Row = zeros,
  bottom: Row = zeros,
  pull_x: Row = zeros,
  pull_y: Row = zeros,
}

// One volley can be played again and again, and reuses its memory.
pub type Volley {
  pub readonly putts: List<Putt> = [],
  pub readonly groups: [Group; 2] = [Group {}, Group {}],
  pub readonly is_holed: [Bool; lanes] = [false; lanes],
  ground: Ground = Ground {},
  estimates: Row = zeros,  // of each ball's speed
  rolling: u16 = 0,        // a bit for each lane
}

// Room for this many steps is set aside, since a list that grew would leave its old copies behind.
// Only the part that's used takes memory, and a longer putt still works.
pub const reserved_steps = 4096

pub fn Volley.new() -> Volley {
  var volley = Volley {}
  for edit group in volley.groups { group.frames.reserve(reserved_steps) }
  volley
}

pub fn Volley.steps(self, lane: Lane) -> Size {
  @groups[lane / group_size].steps[lane % group_size]
}

pub fn Volley.play(edit self, lie: Ball, take putts: List<Putt>) {
  require lie.state is :stopped, 1 <= putts.size <= lanes
  require putts.all(putt => putt.sails == putts[0].sails)  // The balls share one windmill.

  for edit group in @groups {
    group.frames.truncate(1)
    group.steps = [0; group_size]
  }

  @is_holed = [false; lanes]
  for lane, putt in putts {
    var ball = lie
    ball.strike(putt)
    @rolling |= u16(1) << lane
    @put(lane, ball)
  }

  sails = putts[0].sails
  @putts = putts
  while @rolling != 0 {
    (strayed, doubtful) = @coast(sails)
    var waiting = u64(strayed | doubtful)
    while waiting != 0 {
      lane = masks.first_set_bit(waiting)
      waiting = masks.clear_first_set_bit(waiting)
      @review_step(lane, is_doubtful: (doubtful >> lane) & 1 == 1, sails: sails)
    }
  }
}

// Keeps the lane's last step if it only crossed to another patch, and otherwise does it again.
fn Volley.review_step(edit self, lane: Lane, is_doubtful: Bool, sails: Degrees) {
  frames = @groups[lane / group_size].frames
  (before, member) = (frames.size - 2, lane % group_size)
  from = frames[before].position(member)
  to = frames[before + 1].position(member)
  velocity = frames[before].velocity(member)
  if not is_doubtful and course.is_clear(from, to) {
    @ground.put(lane, to)
    return
  }

  var ball = Ball.in_motion(from, velocity, (sails + before) % 360, steps: before)
  ball.step()
  @put(lane, ball)
}

// Puts a ball into the latest frame.
fn Volley.put(edit self, lane: Lane, ball: Ball) {
  edit group = @groups[lane / group_size]
  (step, member) = (group.frames.size - 1, lane % group_size)
  for at, part in [ball.position.x, ball.position.y, ball.velocity.x, ball.velocity.y] {
    group.frames[step].rows[at][member] = part.raw
  }

  if ball.state is :rolling {
    @ground.put(lane, ball.position)
    @estimates[lane] = ball.velocity.length().raw
  } else {
    group.steps[member] = step
    @rolling &= ~(u16(1) << lane)
    @is_holed[lane] = ball.state is :holed
  }
}

fn Ground.put(edit self, lane: Lane, point: Vec) {
  patch = course.patch_at(point)
  pull = motion.pull_at(point)
  @left[lane] = fixed.from_int(patch.left).raw
  @top[lane] = fixed.from_int(patch.top).raw
  @right[lane] = fixed.from_int(patch.right).raw
  @bottom[lane] = fixed.from_int(patch.bottom).raw
  @pull_x[lane] = pull.x.raw
  @pull_y[lane] = pull.y.raw
}

// Adds frames until a rolling ball needs a look. Returns the lanes that left their patches in the
// last frame, and those whose step there may be wrong for some other reason.
simd fn Volley.coast(edit self, sails: Degrees) -> (u16, u16) {
  var step = @groups[0].frames.size - 1
  var motions = Motions {
    x: @row(step, 0),
    y: @row(step, 1),
    vx: @row(step, 2),
    vy: @row(step, 3),
    estimates: @estimates,
  }

  (ground, rolling) = (@ground, @rolling)
  is_sloping = rolling & masks.bitmask_x16(k => ground.pull_x[k] | ground.pull_y[k] != 0) != 0
  loop {
    step += 1
    var doubtful = motions.near_sails(rolling, (sails + step) % 360)
    if is_sloping { motions.pull(ground) }
    doubtful |= ~masks.bitmask_x16(k => coasting.can_coast(motions.vx[k], motions.vy[k]))
    motions.coast()
    @groups[0].frames.push(motions.frame(0))
    @groups[1].frames.push(motions.frame(group_size))
    doubtful |= masks.bitmask_x16(k => motions.get(k).is_near_cup())
    if step == ball.most_steps { doubtful = rolling }
    strayed = ~masks.bitmask_x16(k => ground.has(k, motions.x[k], motions.y[k]))
    if rolling & (strayed | doubtful) != 0 {
      @estimates = motions.estimates
      return (rolling & strayed, rolling & doubtful)
    }
  }
}

inline fn Volley.row(self, step: Int, part: Int) -> Row {
  (first, second) = (@groups[0].frames[step].rows[part], @groups[1].frames[step].rows[part])
  var row = zeros
  for k in 0..group_size { row[k] = first[k] }
  for k in 0..group_size { row[group_size + k] = second[k] }
  row
}

// Every lane's Motion, with a row for each part.
data Motions { x: Row, y: Row, vx: Row, vy: Row, estimates: Row }

inline fn Motions.get(self, k: Lane) -> Motion {
  Motion { x: @x[k], y: @y[k], vx: @vx[k], vy: @vy[k], estimate: @estimates[k] }
}

inline fn Motions.set(edit self, k: Lane, to: Motion) {
  (@x[k], @y[k], @vx[k], @vy[k], @estimates[k]) = (to.x, to.y, to.vx, to.vy, to.estimate)
}

inline fn Motions.near_sails(self, rolling: u16, angle: Degrees) -> u16 {
  if rolling & masks.bitmask_x16(k => windmill.is_in_reach(@x[k], @y[k])) == 0 { return 0 }
  along = windmill.sail(angle, 0)
  masks.bitmask_x16(k => windmill.may_touch(along, @x[k], @y[k]))
}

inline fn Motions.pull(edit self, ground: Ground) {
  for k in 0..lanes { @set(k, @get(k).pulled(ground.pull_x[k], ground.pull_y[k])) }
}

inline fn Motions.coast(edit self) {
  for k in 0..lanes { @set(k, @get(k).coasted()) }
}

inline fn Motions.frame(self, first: Lane) -> Frame {
  rows = [@x, @y, @vx, @vy]
  var frame = Frame {}
  for part in 0..4 {
    for k in 0..group_size { frame.rows[part][k] = rows[part][first + k] }
  }

  frame
}

inline fn Ground.has(self, lane: Lane, x: i32, y: i32) -> Bool {
  (@left[lane] <= x) & (x < @right[lane]) & (@top[lane] <= y) & (y < @bottom[lane])
}

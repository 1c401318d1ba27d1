// Times the package and the demo, and fails if any part has become much slower. Each time is
// counted in yardsticks, which are timed alongside it, so a slow or busy machine gets the same
// count.
import fixed { Fixed }
import random
import extra/timing
import /demo/ball { Ball, Putt }
import /demo/survey/volley { Volley, lanes }

// The most yardsticks that one call or step may take, which is about twice what was measured. The
// survey's lanes get more room, since they take twice as long without AVX-512.
table Load   | limit: F64 {
  add        | 1.0
  sub        | 1.0
  mul        | 2.2
  div        | 4.5
  sqrt       | 7.5
  hypot      | 9.0
  blend      | 2.5
  wrap_angle | 4.0
  sin        | 19.0
  cos        | 19.0
  vector     | 26.0
  angle_of   | 16.0
  ball_step  | 26.0
  lane_step  | 8.0
}

// SPEC.md wants a few million steps in about a second, on any machine.
const fewest_steps_a_second = 3_000_000.0

// A blend should take about as long as a difference, a product and a sum. This is the most times as
// long that it may take.
const slowest_blend = 1.5

data Operands { a: Fixed, b: Fixed, rounding: Round }

const operand_count = 16_384
const putts: List<Putt> = List.filled_by(lanes, lane => Putt { aim: 340 + lane, power: 100 })

fn main() -> u8 {
  var rng = random.new(1), volley = Volley()
  operands = timing.inputs([List.filled_by(operand_count, _ => any_operands(edit rng))])
  tee = timing.inputs([Ball.on_tee()])
  report = timing.run(timing.Options { time_per_case: 100ms, rounds: 50 }, (edit bench) => {
    bench.time("yardstick", operands, all => chain(all, (a, b, _) => yardstick(a, b)))
    bench.time("add", operands, all => chain(all, (a, b, _) => a.add(b)))
    bench.time("sub", operands, all => chain(all, (a, b, _) => a.sub(b)))
    bench.time("mul", operands, all => chain(all, (a, b, rounding) => a.mul(b, rounding)))
    bench.time("div", operands, all => chain(all, (a, b, rounding) => a.div(b, rounding)))
    bench.time("sqrt", operands, all => chain(all, (a, _, rounding) => a.abs().sqrt(rounding)))
    bench.time(
      "hypot",
      operands,
      all => chain(all, (a, b, rounding) => fixed.hypot(a, b, rounding)),
    )
    bench.time("blend", operands, all => chain(all, (a, b, rounding) => {
      fixed.blend(a, b, fraction_from(b), rounding)
    }))

    bench.time("blend_by_hand", operands, all => chain(all, (a, b, rounding) => {
      a.add(b.sub(a).mul(fraction_from(b), rounding))
    }))

    bench.time("wrap_angle", operands, all => chain(all, (a, _, _) => a.wrap_angle()))
    bench.time("sin", operands, all => chain(all, (a, _, rounding) => a.sin(rounding)))
    bench.time("cos", operands, all => chain(all, (a, _, rounding) => a.cos(rounding)))
    bench.time("vector", operands, all => chain(all, (a, b, rounding) => {
      (x, y) = fixed.vector(b, a, rounding)
      x.add(y)
    }))

    bench.time(
      "angle_of",
      operands,
      all => chain(all, (a, b, rounding) => fixed.angle_of(a, b, rounding)),
    )
    bench.time("ball_step", tee, lie => play_alone(lie))
    bench.time("lane_step", tee, lie => {
      volley.play(lie, putts)
      volley.steps(0)
    })
  })

  var is_fast_enough = true
  for load in Load.all {
    ns = best_ns(report, load.name) / F64(load.count())
    yardsticks = ns / (best_ns(report, "yardstick") / F64(operand_count))
    is_slow = yardsticks > load.limit or (load is :ball_step and ns * fewest_steps_a_second > 1e9)
    verdict = if is_slow { "TOO SLOW" } else { "ok" }
    Console.print(
      "{load.name}: {ns.to_fixed(1)} ns, {yardsticks.to_fixed(2)} of {load.limit} yardsticks, {verdict}"
    )
    if is_slow { is_fast_enough = false }
  }

  times_by_hand = best_ns(report, "blend") / best_ns(report, "blend_by_hand")
  Console.print(
    "blend: {times_by_hand.to_fixed(2)} of {slowest_blend} times as long as one that's written by hand"
  )

  u8(not is_fast_enough or times_by_hand > slowest_blend)
}

// How many calls or steps a load's time is for.
fn Load.count(self) -> Int {
  if self is :ball_step | :lane_step { play_alone(Ball.on_tee()) } else { operand_count }
}

// The fastest round is the one that other programs disturbed least.
fn best_ns(report: timing.Report, name: Str) -> F64 {
  (report.get(name) else panic("every load is timed")).best()
}

// A little integer arithmetic that doesn't use the package's.
inline fn yardstick(a: Fixed, b: Fixed) -> Fixed {
  product = a.raw *% b.raw
  Fixed { raw: (product ^ (product >> 15)) *% b.raw }
}

// Each call waits for the last one's answer, so that no machine can run them side by side.
inline fn chain(all: [Operands], operation: fn(Fixed, Fixed, Round) -> Fixed) -> i32 {
  var mixed = i32(0)
  for next in all {
    mixed ^= operation(Fixed { raw: next.a.raw ^ (mixed & 255) }, next.b, next.rounding).raw
  }

  mixed
}

// These seldom saturate, which is what the package is tuned for.
fn any_operands(edit rng: random.Rng) -> Operands {
  Operands {
    a: Fixed { raw: i32(rng.below(1 << 24) - (1 << 23)) },
    b: Fixed { raw: i32(rng.below(1 << 24) - (1 << 23)) },
    rounding: Round.all[rng.below(Round.all.size)],
  }
}

// From 0 to just under 1, as most of a game's are.
inline fn fraction_from(number: Fixed) -> Fixed { Fixed { raw: number.raw & 0xffff } }

// Plays the putts as a player does, with a call of `Ball.step` for every step. Returns the steps.
fn play_alone(lie: Ball) -> Int {
  var steps = 0
  for putt in putts {
    var ball = lie
    ball.strike(putt)
    ball.roll_out()
    steps += ball.steps
  }

  steps
}

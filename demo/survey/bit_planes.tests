import random

// Fills the planes with random paths, and checks every start against the plain recurrence.
fn expect_plain_starts(edit planes: Planes, steps: [Size; paths], seed: u32) {
  var rng = random.new(seed)
  frames = List.filled_by(max(steps.max() else 0, 1), _ => {
    var frame = Frame {}
    for edit row in frame.rows {
      for edit raw in row { raw = i32.wrap(rng.below(1 << 32)) }
    }

    frame
  })

  var low = seed, plain = seed
  planes.fill(frames, steps)
  starts = planes.find_starts(edit low)
  stretch_steps = runs_per_stretch * planes.run_steps
  for path in 0..paths {
    for step in 0..steps[path] {
      if step % stretch_steps == 0 { expect starts[step / stretch_steps][path] == plain }
      for row in frames[step].rows { plain = (plain ^ u32.wrap(row[path])) *% 435 }
    }
  }

  expect low == plain
}

test "paths that end around the edges of runs get the plain starts, in planes that are reused" {
  var planes = Planes()
  expect_plain_starts(edit planes, [192, 96, 95, 97, 0, 1, 191, 24], 1)
  expect_plain_starts(edit planes, [64, 64, 63, 32, 33, 31, 8, 64], 2)
  expect_plain_starts(edit planes, [65, 0, 0, 0, 0, 0, 0, 2], 3)
  expect_plain_starts(edit planes, [0; paths], 4)
}

test "paths of any lengths get the plain starts" (lengths: [u8; paths], seed: u32) {
  var planes = Planes(), steps = [Size(0); paths]
  for path in 0..paths { steps[path] = lengths[path] }
  expect_plain_starts(edit planes, steps, seed)
}

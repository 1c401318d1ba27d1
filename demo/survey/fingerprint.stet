// A hash of paths, one after another. It's FNV-1a, but starts at zero, and takes in a raw value at
// a time: `hash = (hash ^ word) * prime`.
//
// Each of those products waits for the last, which would take longer than the physics does. But a
// word only changes the hash's low half, so whatever is above that just gets multiplied. Once
// bit_planes.stet has found the low half at the start of each stretch of a path, the stretches can
// be hashed side by side and then joined.
import ./bit_planes { Planes, Starts, paths, runs_per_stretch, stretches }
import ./volley { Frame, Group }

// Its low half is the 435 that bit_planes.stet multiplies by.
const prime: u64 = 0x100_0000_01b3

// The work on one group of paths. Call `prepare`, `find_starts` and `finish`, in that order. Only
// the last two need an answer from the group before.
pub type Hashing { planes: Planes = Planes(), starts: Starts = [[0; paths]; stretches] }

pub fn Hashing.new() -> Hashing { Hashing {} }

pub fn Hashing.prepare(edit self, group: Group) { @planes.fill(group.path(), group.steps) }

// Moves the hash's low half past the group.
pub fn Hashing.find_starts(edit self, edit low: u32) { @starts = @planes.find_starts(edit low) }

// Moves the whole hash past the group.
pub fn Hashing.finish(self, group: Group, edit hash: u64) {
  length = runs_per_stretch * @planes.run_steps
  ends = hash_stretches(group.path(), group.steps, @starts, length)
  whole_factor = factor_for(length)
  for k, steps in group.steps {
    for at in 0..steps.ceil_div(length) {
      if u32.wrap(hash) != @starts[at][k] { panic("the planes give the hash's low half") }
      steps_left = steps - at * length
      factor = if steps_left >= length { whole_factor } else { factor_for(steps_left) }
      hash = (hash - @starts[at][k]) *% factor +% ends[at][k]
    }
  }
}

// What this many steps multiply the hash's high half by.
fn factor_for(steps: Size) -> u64 {
  var factor = u64(1), power = prime *% prime *% prime *% prime
  for place in 0..steps.bit_width() {
    factor = factor *% (1 +% (power -% 1) *% u64((steps >> place) & 1))
    power = power *% power
  }

  factor
}

// Hashes each stretch as if the hash's high half were zero at its start.
simd fn hash_stretches(
  frames: [Frame],
  steps: [Size; paths],
  starts: Starts,
  length: Size,
) -> [[u64; paths]; stretches] {
  require frames.size >= 1

  var hashes = [[u64(0); paths]; stretches]
  for at in 0..stretches {
    for k in 0..paths { hashes[at][k] = starts[at][k] }
  }

  for offset in 0..length {
    var next = copy hashes
    for part in 0..4 {
      for at in 0..stretches {
        row = frames[min(at * length + offset, frames.size - 1)].rows[part]
        var words = [u64(0); paths]
        for k in 0..paths { words[k] = u32.wrap(row[k]) }
        for k in 0..paths { next[at][k] = (next[at][k] ^ words[k]) *% prime }
      }
    }

    for at in 0..stretches {
      for k in 0..paths {
        hashes[at][k] = if at * length + offset < steps[k] { next[at][k] } else { hashes[at][k] }
      }
    }
  }

  hashes
}

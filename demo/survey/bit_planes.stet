// Finds the low 32 bits of the fingerprint at many places along some paths, without hashing them
// from the start. The fingerprint can then be worked out from all those places at once.
//
// The hash's low half takes in a word by `low = (low ^ word) * 435`. No bit of that depends on a
// higher one, and flipping a bit of `low` always flips the same bit of the result. So once the bits
// below some place are known everywhere, a run of words just flips the bit in that place or leaves
// it alone, and a running xor over the runs gives that bit at the start of each.
//
// Here 8 paths are each cut into 64 runs. A row has one bit for each of the 512, and a plane is the
// rows for one place, one for each word of a run. Then 32 passes, one over each plane, do it all.
import masks
import ./volley { Frame }

pub const paths = volley.group_size
pub const runs = 64

// Lane k has path k's first 32 runs, from its lowest bit up, and lane 8 + k has the rest.
type Row = [u32; 16]
const zeros: Row = [0; 16]

// The answer is given for every eighth run, which starts a stretch.
pub const stretches = 8
pub const runs_per_stretch = runs / stretches
pub type Starts = [[u32; paths]; stretches]

// One can be filled again and again, and reuses its memory.
pub type Planes {
  pub readonly run_steps: Size = 1,
  rows: List<Row> = [],  // the planes, from the lowest place up
  live: List<Row> = [],  // for each step of a run, the runs whose path is still going
}

pub fn Planes.new() -> Planes {
  var planes = Planes {}
  planes.rows.reserve(32 * 4 * volley.reserved_steps / runs)
  planes
}

pub fn Planes.fill(edit self, frames: [Frame], steps: [Size; paths]) {
  require frames.size >= 1

  @run_steps = max(steps.max() else 0, 1).ceil_div(runs)
  @rows.grow_to(32 * 4 * @run_steps, zeros)
  transpose(frames, @run_steps, edit @rows)

  // A path has some whole runs, and then one that's cut short.
  @live.clear()
  var whole = zeros, with_short = zeros, short_steps = [0; 16]
  for k in 0..16 {
    whole_runs = steps[k % paths] / @run_steps - k / paths * 32
    (whole[k], with_short[k]) = (low_bits(whole_runs), low_bits(whole_runs + 1))
    short_steps[k] = steps[k % paths] % @run_steps
  }

  for step in 0..@run_steps {
    var row = zeros
    for k in 0..16 {
      row[k] = if step < short_steps[k] { with_short[k] } else { whole[k] }
    }

    @live.push(row)
  }
}

fn low_bits(count: Int) -> u32 { u32((1 << count.clamp(0, 32)) - 1) }

simd fn transpose(frames: [Frame], run_steps: Size, edit planes: [Row]) {
  require frames.size >= 1, planes.size >= 32 * 4 * run_steps

  words = 4 * run_steps
  for word in 0..words {
    // Any frame will do for a step that isn't live.
    (step, part, last) = (word / 4, word % 4, frames.size - 1)
    var rows = [zeros; 32]
    for run in 0..32 {
      early = frames[min(run * run_steps + step, last)].rows[part]
      late = frames[min((32 + run) * run_steps + step, last)].rows[part]
      for k in 0..paths { rows[run][k] = u32.wrap(early[k]) }
      for k in 0..paths { rows[run][paths + k] = u32.wrap(late[k]) }
    }

    swap_blocks(edit rows, 16, 0x0000_ffff)
    swap_blocks(edit rows, 8, 0x00ff_00ff)
    swap_blocks(edit rows, 4, 0x0f0f_0f0f)
    swap_blocks(edit rows, 2, 0x3333_3333)
    swap_blocks(edit rows, 1, 0x5555_5555)
    for place in 0..32 { planes[place * words + word] = rows[place] }
  }
}

// One of the five rounds that turn each lane's 32 by 32 bits over on their diagonal.
inline fn swap_blocks(edit rows: [Row; 32], width: Int, mask: u32) {
  for at in 0..32 {
    if at & width == 0 {
      for k in 0..16 {
        (a, b) = (rows[at][k], rows[at | width][k])
        rows[at][k] = (a & mask) | ((b <<% width) & ~mask)
        rows[at | width][k] = ((a >> width) & mask) | (b & ~mask)
      }
    }
  }
}

// One word's product by 435, as far as the places so far have taken it. With y = low ^ word, it's
// three sums: triple = y + 2y, then triple + 16 triple, and then that + 128 triple.
data Product {
  y: Row = zeros,  // at the last place
  carries: [Row; 3] = [zeros; 3],
  triples: [Row; 8] = [zeros; 8],  // at the last 8 places, by place % 8
}

// Takes the low half before the first path, and leaves it as it is after the last.
pub fn Planes.find_starts(self, edit low: u32) -> Starts {
  var products = List.filled(4 * @run_steps, Product {})
  sweep(@rows, @live, edit products, edit low)
}

simd fn sweep(planes: [Row], live: [Row], edit products: [Product], edit low: u32) -> Starts {
  words = products.size
  var flips = zeros
  for word in 0..words {
    (bits, is_live) = (planes[word], live[word / 4])
    for k in 0..16 { flips[k] ^= bits[k] & is_live[k] }
  }

  var found = [zeros; stretches / 2], end = u32(0)
  for place in 0..32 {
    (starts, last_bit) = running_xor(flips, (low >> place) & 1)
    end |= last_bit << place
    for at in 0..stretches / 2 {
      for k in 0..16 {
        found[at][k] |= ((starts[k] >> (runs_per_stretch * at)) & 1) << place
      }
    }

    if place < 31 {
      flips = pass(place, starts, planes[place * words..][..2 * words], live, edit products)
    }
  }

  low = end
  var starts = [[u32(0); paths]; stretches]
  for at in 0..stretches / 2 {
    for k in 0..paths {
      (starts[at][k], starts[stretches / 2 + at][k]) = (found[at][k], found[at][paths + k])
    }
  }

  starts
}

// Given which runs flip a bit, returns that bit at the start of each run, and after the last.
inline fn running_xor(flips: Row, first_bit: u32) -> (Row, u32) {
  var within = copy flips
  for round in 0..5 {
    for k in 0..16 { within[k] ^= within[k] <<% (1 << round) }
  }

  lane_flips = u32(masks.bitmask_x16(k => within[k] >> 31 != 0))
  early_flips = lane_flips & 255
  var by_path = ((early_flips ^ (lane_flips >> paths)) << 1) | first_bit
  for round in 0..4 { by_path ^= by_path <<% (1 << round) }

  by_lane = (by_path & 255) | (((by_path & 255) ^ early_flips) << paths)
  var starts = zeros
  for k in 0..16 { starts[k] = (within[k] <<% 1) ^ (0 -% ((by_lane >> k) & 1)) }
  (starts, (by_path >> paths) & 1)
}

// Takes every run through its words at one place, given that plane and the next. Returns which runs
// flip the bit at the next place.
inline fn pass(
  place: Int,
  starts: Row,
  planes: [Row],
  live: [Row],
  edit products: [Product],
) -> Row {
  require place >= 0, planes.size == 2 * products.size

  var low = copy starts, flips = zeros
  words = products.size
  for word, edit product in products {
    is_live = live[word / 4]
    var y = product.y, carries = product.carries, triple = zeros
    for k in 0..16 {
      bit = low[k] ^ planes[word][k]
      (triple[k], carries[0][k]) = add_bits(bit, y[k], carries[0][k])
      (sum, carry) = add_bits(triple[k], product.triples[(place + 4) % 8][k], carries[1][k])
      (low[k], carries[2][k]) = add_bits(sum, product.triples[(place + 1) % 8][k], carries[2][k])
      (y[k], carries[1][k]) = (bit, carry)

      // This is all that will go into the next place's sums, apart from `low` itself.
      pending = bit ^ carries[0][k] ^ carries[1][k] ^ carries[2][k]
      shifted = product.triples[(place + 5) % 8][k] ^ product.triples[(place + 2) % 8][k]
      flips[k] ^= is_live[k] & (planes[words + word][k] ^ pending ^ shifted)
    }

    (product.y, product.carries, product.triples[place % 8]) = (y, carries, triple)
  }

  flips
}

// Returns the sum's bit and the carry, for 32 sums at once.
inline fn add_bits(a: u32, b: u32, carry: u32) -> (u32, u32) {
  (a ^ b ^ carry, (a & b) | (carry & (a | b)))
}

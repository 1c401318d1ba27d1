// Cuts the course into patches, so that a lane only has to look at the map when it leaves one.
import ../course { Tile, height, tile_at, tile_in, width }
import ../plane { Vec }

// A rectangle of tiles that are all the same. Its right and bottom edges are just outside it.
pub data Patch { left: u8, top: u8, right: u8, bottom: u8 }

pub spec fn Patch.has(self, point: Vec) -> Bool {
  @left * 65536 <= point.x.raw < @right * 65536 and @top * 65536 <= point.y.raw < @bottom * 65536
}

// A large patch that has this point in it.
pub fn patch_at(point: Vec) -> Patch {
  require tile_at(point) != :wall

  claim result.has(point)
  claim every other: Vec {
    if result.has(other) { tile_at(other) == tile_at(point) }
  }

  (column, row) = (point.x.to_int(:floor), point.y.to_int(:floor))
  patches[row * width + column]
}

// Each tile's patch is checked when the program is built.
type Patches = List<Patch> where every at in 0..it.size { it[at].is_around(at % width, at / width) }

const patches: Patches = List.filled_by(width * height, at => patch_around(at % width, at / width))

fn Patch.is_around(self, column: Int, row: Int) -> Bool {
  @left <= column < @right and @top <= row < @bottom and every y in Int(@top)..@bottom {
    every x in Int(@left)..@right { tile_in(x, y) == tile_in(column, row) }
  }
}

// Pushes out each side in turn, for as long as any of them will go.
fn patch_around(column: Int, row: Int) -> Patch {
  tile = tile_in(column, row)
  var left = column, top = row, right = column + 1, bottom = row + 1
  if tile is not :wall {
    for _ in 0..max(width, height) {
      if is_all(tile, left - 1, top, left, bottom) { left -= 1 }
      if is_all(tile, right, top, right + 1, bottom) { right += 1 }
      if is_all(tile, left, top - 1, right, top) { top -= 1 }
      if is_all(tile, left, bottom, right, bottom + 1) { bottom += 1 }
    }
  }

  Patch { left: u8(left), top: u8(top), right: u8(right), bottom: u8(bottom) }
}

fn is_all(tile: Tile, left: Int, top: Int, right: Int, bottom: Int) -> Bool {
  for row in top..bottom {
    for column in left..right {
      if tile_in(column, row) != tile { return false }
    }
  }

  true
}

// The course is a map of square tiles, and a tile's side is the unit of length.
import fixed { Fixed }
import ./plane { Vec }

pub const width = 36
pub const height = 17

// An arrow points downhill. A slope has to run out onto grass, and not into a wall or a facing
// slope, or a ball could rattle there for ever.
const plan: [Str; height] = [
  "####################################",
  "#......vvv...#######...........<<<<#",
  "#......vvv.....................<<<<#",
  "#......vvv.....................<<<<#",
  "#......vvv.....................<<<<#",
  "#......vvv.....................<<<<#",
  "#......vvv.....................<<<<#",
  "#..............................<<<<#",
  "#..............................<<<<#",
  "#............#######...........<<<<#",
  "########################.......<<<<#",
  "#..............................<<<<#",
  "#........<<<>>>................<<<<#",
  "#........<<<>>>................<<<<#",
  "#........<<<>>>................<<<<#",
  "#........<<<>>>....^^^^^^^.....<<<<#",
  "####################################",
]

pub const tee: Vec = middle_of(3, 13)
pub const cup: Vec = middle_of(3, 6)

pub table Tile | symbol: u8 | downhill: Vec {
  wall         | '#'        | plane.still
  grass        | '.'        | plane.still
  slope_right  | '>'        | plane.direction(0)
  slope_up     | '^'        | plane.direction(90)
  slope_left   | '<'        | plane.direction(180)
  slope_down   | 'v'        | plane.direction(270)
}

const tiles: List<Tile> = plan.flat_map(row => row.bytes.map(symbol => read_tile(symbol)))

fn read_tile(symbol: u8) -> Tile {
  Tile.all.first_where(tile => tile.symbol == symbol) else panic("the plan has an unknown tile")
}

// What the plan shows at a point, whose x and y are in raw units. Everything outside it is wall.
pub spec fn symbol_at(x: Int, y: Int) -> u8 { symbol_in(x.floor_div(65536), y.floor_div(65536)) }

spec fn symbol_in(column: Int, row: Int) -> u8 {
  opaque

  if 0 <= row < plan.size and 0 <= column < plan[row].size { plan[row][column] } else { '#' }
}

pub fn tile_at(point: Vec) -> Tile {
  claim result.symbol == symbol_at(point.x.raw, point.y.raw)

  tile_in(point.x.to_int(:floor), point.y.to_int(:floor))
}

fn tile_in(column: Int, row: Int) -> Tile {
  claim result.symbol == symbol_in(column, row)

  if 0 <= column < width and 0 <= row < height { tiles[row * width + column] } else { :wall }
}

// Whether the plan shows no wall at any point on the way, going across and then up or down.
pub spec fn is_open_way(from: Vec, to: Vec) -> Bool {
  (every x in min(from.x.raw, to.x.raw)..=max(from.x.raw, to.x.raw) {
    symbol_at(x, from.y.raw) != '#'
  })
    and (every y in min(from.y.raw, to.y.raw)..=max(from.y.raw, to.y.raw) {
      symbol_at(to.x.raw, y) != '#'
    })
}

// Whether a step of less than a tile meets no wall.
pub inline fn is_clear(from: Vec, to: Vec) -> Bool {
  tile_at(Vec { x: to.x, y: from.y }) != :wall and tile_at(to) != :wall
}

// A rectangle of tiles that are all the same. Its right and bottom edges are just outside it.
pub data Patch { left: u8, top: u8, right: u8, bottom: u8 }

pub spec fn Patch.has(self, point: Vec) -> Bool {
  @left * 65536 <= point.x.raw < @right * 65536 and @top * 65536 <= point.y.raw < @bottom * 65536
}

// A large patch that has this point in it.
pub fn patch_at(point: Vec) -> Patch {
  require tile_at(point) != :wall

  claim result.has(point)
  claim every other: Vec {
    if result.has(other) { tile_at(other) == tile_at(point) }
  }

  (column, row) = (point.x.to_int(:floor), point.y.to_int(:floor))
  patches[row * width + column]
}

// Each tile's patch is checked when the program is built.
type Patches = List<Patch> where every at in 0..it.size { it[at].is_around(at % width, at / width) }

const patches: Patches = List.filled_by(tiles.size, at => patch_around(at % width, at / width))

fn Patch.is_around(self, column: Int, row: Int) -> Bool {
  @left <= column < @right and @top <= row < @bottom and every y in Int(@top)..@bottom {
    every x in Int(@left)..@right { tile_in(x, y) == tile_in(column, row) }
  }
}

// Pushes out each side in turn, for as long as any of them will go.
fn patch_around(column: Int, row: Int) -> Patch {
  tile = tile_in(column, row)
  var left = column, top = row, right = column + 1, bottom = row + 1
  if tile is not :wall {
    for _ in 0..max(width, height) {
      if is_all(tile, left - 1, top, left, bottom) { left -= 1 }
      if is_all(tile, right, top, right + 1, bottom) { right += 1 }
      if is_all(tile, left, top - 1, right, top) { top -= 1 }
      if is_all(tile, left, bottom, right, bottom + 1) { bottom += 1 }
    }
  }

  Patch { left: u8(left), top: u8(top), right: u8(right), bottom: u8(bottom) }
}

fn is_all(tile: Tile, left: Int, top: Int, right: Int, bottom: Int) -> Bool {
  for row in top..bottom {
    for column in left..right {
      if tile_in(column, row) != tile { return false }
    }
  }

  true
}

pub fn middle_of(column: Int, row: Int) -> Vec { Vec { x: middle(column), y: middle(row) } }

fn middle(index: Int) -> Fixed { fixed.from_int(index).add(fixed.from_ratio(1, 2, :floor)) }

// The course is a map of square tiles, and a tile's side is the unit of length.
import fixed { Fixed }
import ./plane { Vec }

pub const width = 36
pub const height = 17

// An arrow points downhill. A slope has to run out onto grass, and not into a wall or a facing
// slope, or a ball could rattle there for ever.
internal const plan: [Str; height] = [
  "####################################",
  "#......vvv...#######...........<<<<#",
  "#......vvv.....................<<<<#",
  "#......vvv.....................<<<<#",
  "#......vvv.....................<<<<#",
  "#......vvv.....................<<<<#",
  "#......vvv.....................<<<<#",
  "#..............................<<<<#",
  "#..............................<<<<#",
  "#............#######...........<<<<#",
  "########################.......<<<<#",
  "#..............................<<<<#",
  "#........<<<>>>................<<<<#",
  "#........<<<>>>................<<<<#",
  "#........<<<>>>................<<<<#",
  "#........<<<>>>....^^^^^^^.....<<<<#",
  "####################################",
]

pub const tee: Vec = middle_of(3, 13)
pub const cup: Vec = middle_of(3, 6)

pub table Tile | symbol: u8 | downhill: Vec {
  wall         | '#'        | plane.still
  grass        | '.'        | plane.still
  slope_right  | '>'        | plane.direction(0)
  slope_up     | '^'        | plane.direction(90)
  slope_left   | '<'        | plane.direction(180)
  slope_down   | 'v'        | plane.direction(270)
}

const tiles: List<Tile> = plan.flat_map(row => row.bytes.map(symbol => read_tile(symbol)))

fn read_tile(symbol: u8) -> Tile {
  Tile.all.first_where(tile => tile.symbol == symbol) else panic("the plan has an unknown tile")
}

// What the plan shows at a point, whose x and y are in raw units. Everything outside it is wall.
pub spec fn symbol_at(x: Int, y: Int) -> u8 { symbol_in(x.floor_div(65536), y.floor_div(65536)) }

spec fn symbol_in(column: Int, row: Int) -> u8 {
  opaque

  if 0 <= row < plan.size and 0 <= column < plan[row].size { plan[row][column] } else { '#' }
}

pub fn tile_at(point: Vec) -> Tile {
  claim result.symbol == symbol_at(point.x.raw, point.y.raw)

  tile_in(point.x.to_int(:floor), point.y.to_int(:floor))
}

internal fn tile_in(column: Int, row: Int) -> Tile {
  claim result.symbol == symbol_in(column, row)

  if 0 <= column < width and 0 <= row < height { tiles[row * width + column] } else { :wall }
}

// Whether the plan shows no wall at any point on the way, going across and then up or down.
pub spec fn is_open_way(from: Vec, to: Vec) -> Bool {
  (every x in min(from.x.raw, to.x.raw)..=max(from.x.raw, to.x.raw) {
    symbol_at(x, from.y.raw) != '#'
  })
    and (every y in min(from.y.raw, to.y.raw)..=max(from.y.raw, to.y.raw) {
      symbol_at(to.x.raw, y) != '#'
    })
}

// Whether a step of less than a tile meets no wall.
pub inline fn is_clear(from: Vec, to: Vec) -> Bool {
  tile_at(Vec { x: to.x, y: from.y }) != :wall and tile_at(to) != :wall
}

pub fn middle_of(column: Int, row: Int) -> Vec { Vec { x: middle(column), y: middle(row) } }

fn middle(index: Int) -> Fixed { fixed.from_int(index).add(fixed.from_ratio(1, 2, :floor)) }

// The course is a map of square tiles, and a tile's side is the unit of length.
import fixed { Fixed }
import ./plane { Vec }

pub const width = 36
pub const height = 17

// An arrow points downhill. A slope has to run out onto grass, and not into a wall or a facing
// slope, or a ball could rattle there for ever.
const plan: [Str; height] = [
  "####################################",
  "#......vvv...#######...........<<<<#",
  "#......vvv.....................<<<<#",
  "#......vvv.....................<<<<#",
  "#......vvv.....................<<<<#",
  "#......vvv.....................<<<<#",
  "#......vvv.....................<<<<#",
  "#..............................<<<<#",
  "#..............................<<<<#",
  "#............#######...........<<<<#",
  "########################.......<<<<#",
  "#..............................<<<<#",
  "#........<<<>>>................<<<<#",
  "#........<<<>>>................<<<<#",
  "#........<<<>>>................<<<<#",
  "#........<<<>>>....^^^^^^^.....<<<<#",
  "####################################",
]

pub const tee: Vec = middle_of(3, 13)
pub const cup: Vec = middle_of(3, 6)

pub table Tile | symbol: u8 | downhill: Vec {
  wall         | '#'        | plane.still
  grass        | '.'        | plane.still
  slope_right  | '>'        | plane.direction(0)
  slope_up     | '^'        | plane.direction(90)
  slope_left   | '<'        | plane.direction(180)
  slope_down   | 'v'        | plane.direction(270)
}

const tiles: List<Tile> = plan.flat_map(row => row.bytes.map(symbol => read_tile(symbol)))

fn read_tile(symbol: u8) -> Tile {
  Tile.all.first_where(tile => tile.symbol == symbol) else panic("the plan has an unknown tile")
}

// Everything outside the map is wall.
pub fn tile_at(point: Vec) -> Tile {
  column = point.x.to_int(:floor)
  row = point.y.to_int(:floor)
  if 0 <= column < width and 0 <= row < height { tiles[row * width + column] } else { :wall }
}

pub fn middle_of(column: Int, row: Int) -> Vec { Vec { x: middle(column), y: middle(row) } }

fn middle(index: Int) -> Fixed { fixed.from_int(index).add(fixed.from_ratio(1, 2, :floor)) }

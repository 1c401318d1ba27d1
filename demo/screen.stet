// The console's screen. A tile is two characters wide, and Braille patterns give it 4 by 4 dots.
import fixed { Fixed }
import ./ball { Ball }
import ./course { Tile }
import ./plane { Degrees, Vec }
import ./windmill

const columns = 2 * course.width
const cell_count = columns * course.height

// The dots that the ball has rolled over, as one Braille pattern for each character.
pub type Trail { patterns: [u8; cell_count] = [0; cell_count] }

pub fn Trail.new() -> Trail { Trail {} }

// Unicode's bit for each dot of a pattern, by row and then column.
const dot_bits: [[u8; 2]; 4] = [[0x01, 0x08], [0x02, 0x10], [0x04, 0x20], [0x40, 0x80]]

pub fn Trail.mark(edit self, point: Vec) {
  @patterns[cell_of(point)] |= dot_bits[dot_of(point.y) % 4][dot_of(point.x) % 2]
}

fn dot_of(coordinate: Fixed) -> Int { coordinate.mul(fixed.from_int(4), :floor).to_int(:floor) }

fn cell_of(point: Vec) -> Int { dot_of(point.y) / 4 * columns + dot_of(point.x) / 2 }

pub fn draw(ball: Ball, trail: Trail) -> Text {
  var cells = List.filled_by(cell_count, cell => background(cell, trail.patterns[cell]))
  draw_sails(edit cells, ball.sails)
  cells[cell_of(course.tee)] = 'T'
  cells[cell_of(course.cup)] = 'O'
  cells[cell_of(ball.position)] = '●'

  var picture = ""
  for cell, glyph in cells {
    if cell > 0 and cell % columns == 0 { picture.push('\n') }
    picture.push_char(glyph)
  }

  picture
}

fn background(cell: Int, pattern: u8) -> Char {
  if pattern != 0 {
    return Char.of(0x2800 + u32(pattern)) else panic("Braille has 256 patterns")
  }

  tile = course.tile_at(course.middle_of(cell % columns / 2, cell / columns))
  match tile {
    :wall => '█'
    :grass => ' '
    else => if cell % 2 == 0 { Char(tile.symbol) } else { ' ' }
  }
}

fn draw_sails(edit cells: [Char], angle: Degrees) {
  strokes: [Char; 4] = ['-', '/', '|', '\\']
  for number in 0..4 {
    sail = windmill.sail(angle, number).mul(windmill.sail_length)
    stroke = strokes[((angle + 22) / 45 + 2 * number) % 4]
    for sixths in 1..=6 {
      point = windmill.hub.add(sail.mul(fixed.from_ratio(i32(sixths), 6, :down)))
      cells[cell_of(point)] = stroke
    }
  }

  cells[cell_of(windmill.hub)] = '@'
}

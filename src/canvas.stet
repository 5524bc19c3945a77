// A page's pixels, at two bits each. The origin is the top left corner. A byte's leftmost pixel is
// in its highest bits, as in a PNG, so rows are written out as they are.

pub table Ink | code: u8 | rgb: u32 {
  paper       | 0        | 0xffffff
  black       | 1        | 0x202428
  red         | 2        | 0xd01c14
  blue        | 3        | 0x0a5fd6
}

pub const bits_per_pixel = 2
const pixels_per_byte = 4

// A pixel's position within its byte.
type Slot = Int where 0 <= it < pixels_per_byte

pub type Canvas { pub readonly width: Size, pub readonly rows: List<List<u8>> }
  claim every row in @rows { row.size == (@width + 3) / pixels_per_byte }

pub fn Canvas.new(width: Size, height: Size) -> Canvas {
  claim result.width == width and result.height() == height and result.is_blank()

  Canvas { width, rows: List.filled(height, List.filled((width + 3) / pixels_per_byte, u8(0))) }
}

pub fn Canvas.height(self) -> Size { @rows.size }

pub fn Canvas.has(self, x: Int, y: Int) -> Bool { 0 <= x < @width and 0 <= y < @height() }

// Returns the code of a pixel's ink.
pub fn Canvas.get(self, x: Int, y: Int) -> u8 {
  require @has(x, y)

  code_in(@rows[y][x / pixels_per_byte], x % pixels_per_byte)
}

pub spec fn Canvas.is_blank(self) -> Bool {
  every x in 0..@width {
    every y in 0..@height() { @get(x, y) == Ink.paper.code }
  }
}

// Whether this is the same as `before`, outside a box whose right and bottom edges are exclusive.
pub spec fn Canvas.is_same_outside(
  self,
  before: Canvas,
  left: Int,
  top: Int,
  right: Int,
  bottom: Int,
) -> Bool {
  @width == before.width and @height() == before.height() and every x in 0..@width {
    every y in 0..@height() {
      (left <= x < right and top <= y < bottom) or @get(x, y) == before.get(x, y)
    }
  }
}

pub fn Canvas.set(edit self, x: Int, y: Int, ink: Ink) {
  require @has(x, y)
  claim @width == old @width and @height() == (old self).height()
  claim every column in 0..@width {
    every row in 0..@height() {
      @get(column, row)
        == if column == x and row == y { ink.code } else { (old self).get(column, row) }
    }
  }

  edit byte = @rows[y][x / pixels_per_byte]
  byte = with_code(byte, x % pixels_per_byte, ink.code)
}

pub fn Canvas.fill(edit self, left: Int, top: Int, width: Int, height: Int, ink: Ink) {
  claim @is_same_outside(old self, left, top, left + width, top + height)

  for y in top..top + height {
    for x in left..left + width { @set(x, y, ink) }
  }
}

pub fn Canvas.clear(edit self) {
  claim @width == old @width and @height() == (old self).height() and @is_blank()

  for edit row in @rows { row.fill(0) }
}

fn code_in(byte: u8, slot: Slot) -> u8 { (byte >> shift_of(slot)) & 3 }

fn with_code(byte: u8, slot: Slot, code: u8) -> u8 {
  require code <= 3
  claim every other in 0..4 {
    code_in(result, other) == if other == slot { code } else { code_in(byte, other) }
  } by bits

  (byte & ~(u8(3) << shift_of(slot))) | (code << shift_of(slot))
}

fn shift_of(slot: Slot) -> Int { 6 - bits_per_pixel * slot }

test "pixels are packed from the highest bits" {
  var canvas = Canvas(5, 2)
  canvas.fill(1, 1, 4, 1, :blue)
  canvas.set(2, 1, :black)
  expect canvas.rows == [[0, 0], [0b00_11_01_11, 0b11_00_00_00]]
}

// A font of capitals, five pixels by seven, for the labels and the margin marks.
import ./canvas { Canvas, Ink }

const glyph_width = 5
pub const glyph_height = 7
pub const advance = glyph_width + 1

// Each sheet is some characters, and a picture of them side by side.
const sheets: List<(Text, Text)> = [
  (
    "ABCDEFGHIJKLM",
    """
      .###. ####. .###. ####. ##### ##### .###. #...# .###. ..### #...# #.... #...#
      #...# #...# #...# #...# #.... #.... #...# #...# ..#.. ...#. #..#. #.... ##.##
      #...# #...# #.... #...# #.... #.... #.... #...# ..#.. ...#. #.#.. #.... #.#.#
      ##### ####. #.... #...# ####. ####. #.### ##### ..#.. ...#. ##... #.... #.#.#
      #...# #...# #.... #...# #.... #.... #...# #...# ..#.. ...#. #.#.. #.... #...#
      #...# #...# #...# #...# #.... #.... #...# #...# ..#.. #..#. #..#. #.... #...#
      #...# ####. .###. ####. ##### #.... .###. #...# .###. .##.. #...# ##### #...#
      """,
  ),
  (
    "NOPQRSTUVWXYZ",
    """
      #...# .###. ####. .###. ####. .#### ##### #...# #...# #...# #...# #...# #####
      #...# #...# #...# #...# #...# #.... ..#.. #...# #...# #...# #...# #...# ....#
      ##..# #...# #...# #...# #...# #.... ..#.. #...# #...# #...# .#.#. .#.#. ...#.
      #.#.# #...# ####. #...# ####. .###. ..#.. #...# #...# #.#.# ..#.. ..#.. ..#..
      #..## #...# #.... #.#.# #.#.. ....# ..#.. #...# #...# #.#.# .#.#. ..#.. .#...
      #...# #...# #.... #..#. #..#. ....# ..#.. #...# .#.#. ##.## #...# ..#.. #....
      #...# .###. #.... .##.# #...# ####. ..#.. .###. ..#.. #...# #...# ..#.. #####
      """,
  ),
  (
    "0123456789.-+",
    """
      ..#.. ..#.. .###. .###. ...#. ##### ..##. ##### .###. .###. ..... ..... .....
      .#.#. .##.. #...# #...# ..##. #.... .#... ....# #...# #...# ..... ..... ..#..
      #...# ..#.. ....# ....# .#.#. ####. #.... ...#. #...# #...# ..... ..... ..#..
      #...# ..#.. ...#. ..##. #..#. ....# ####. ..#.. .###. .#### ..... ##### #####
      #...# ..#.. ..#.. ....# ##### ....# #...# .#... #...# ....# ..... ..... ..#..
      .#.#. ..#.. .#... #...# ...#. #...# #...# .#... #...# ...#. .##.. ..... ..#..
      ..#.. .###. ##### .###. ...#. .###. .###. .#... .###. .##.. .##.. ..... .....
      """,
  ),
  (
    ",:/()_#&'?°▲▼",
    """
      ..... ..... ....# ...#. .#... ..... .#.#. .##.. ..#.. .###. .##.. ..... .....
      ..... .##.. ....# ..#.. ..#.. ..... .#.#. #..#. ..#.. #...# #..#. ..#.. #####
      ..... .##.. ...#. .#... ...#. ..... ##### #.#.. .#... ....# #..#. ..#.. #####
      ..... ..... ..#.. .#... ...#. ..... .#.#. .#... ..... ...#. .##.. .###. .###.
      .##.. .##.. .#... .#... ...#. ..... ##### #.#.# ..... ..#.. ..... .###. .###.
      ..#.. .##.. #.... ..#.. ..#.. ..... .#.#. #..#. ..... ..... ..... ##### ..#..
      .#... ..... #.... ...#. .#... ##### .#.#. .##.# ..... ..#.. ..... ##### ..#..
      """,
  ),
]

// A glyph has a bit for each pixel, in reading order from the lowest bit.
const glyphs = read_sheets()

fn read_sheets() -> Map<Char, u64> {
  var found = Map<Char, u64>()
  found[' '] = 0
  for (characters, picture) in sheets {
    for index, character in characters.char_list() {
      var glyph = u64(0)
      for y, line in picture.lines() {
        for x in 0..glyph_width {
          if line[index * advance + x] == '#' { glyph |= pixel_bit(x, y) }
        }
      }

      found[character] = glyph
    }
  }

  found
}

fn pixel_bit(x: Int, y: Int) -> u64 { u64(1) << (y * glyph_width + x) }

fn glyph_for(character: Char) -> u64 {
  glyphs.get(character.upper_ascii())
    else glyphs.get('?')
    else panic("the font has a question mark")
}

pub fn width(text: Str, scale: Int = 1) -> Int { text.char_count() * advance * scale }

pub fn draw(
  edit canvas: Canvas,
  left: Int,
  top: Int,
  text: Str,
  ink: Ink = :black,
  scale: Int = 1,
) {
  spec right = left + text.char_count() * advance * scale
  spec bottom = top + glyph_height * scale
  claim canvas.is_same_outside(old canvas, left, top, right, bottom)

  for index, character in text.char_list() {
    invariant canvas.is_same_outside(old canvas, left, top, right, bottom)

    glyph = glyph_for(character)
    for y in 0..glyph_height {
      for x in 0..glyph_width {
        if (glyph & pixel_bit(x, y)) != 0 {
          canvas.fill(left + (index * advance + x) * scale, top + y * scale, scale, scale, ink)
        }
      }
    }
  }
}

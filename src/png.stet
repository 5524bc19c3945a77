// Encodes a canvas as a PNG with a palette.
import crc
import ./canvas { Canvas, Ink, bits_per_pixel }
import ./zlib

const signature: [u8; 8] = [0x89, 'P', 'N', 'G', '\r', '\n', 0x1a, '\n']
const indexed_color = 3
const no_filter: [u8; 1] = [0]

// Rough pipe hardly compresses, so a whole file would take nearly as much memory as its page. The
// pixels go out in chunks of about this many bytes instead.
const pixel_chunk_size = 8000

// Passes the file to `add`, a piece at a time.
pub fn write<E>(canvas: Canvas, add: fn([u8]) fails E) {
  add(signature)
  write_chunk("IHDR", header(canvas), add)
  write_chunk("PLTE", palette(), add)

  var compressor = zlib.Compressor()
  for row in canvas.rows {
    compressor.add(no_filter)
    compressor.add(row)
    if compressor.out.size >= pixel_chunk_size { write_chunk("IDAT", compressor.take_out(), add) }
  }

  write_chunk("IDAT", compressor.finish(), add)
  write_chunk("IEND", [], add)
}

fn header(canvas: Canvas) -> List<u8> {
  var out = List<u8>()
  out.put_be32(u32(canvas.width))
  out.put_be32(u32(canvas.height()))

  // The zeros choose the standard compression and filters, and no interlacing.
  out.extend([bits_per_pixel, indexed_color, 0, 0, 0])
  out
}

fn palette() -> List<u8> {
  var out = List<u8>()
  for ink in Ink.all { out.extend(ink.rgb.be_bytes()[1..]) }
  out
}

fn write_chunk<E>(name: Str, contents: [u8], add: fn([u8]) fails E) {
  add(u32(contents.size).be_bytes())
  add(name)
  add(contents)
  add(crc.crc32(crc.crc32(0, name), contents).be_bytes())
}

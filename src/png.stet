// Encodes a canvas as a PNG with a palette.
import crc
import ./canvas { Canvas, Ink, bits_per_pixel }
import ./zlib

const signature: [u8; 8] = [0x89, 'P', 'N', 'G', '\r', '\n', 0x1a, '\n']
const indexed_color = 3
const no_filter: [u8; 1] = [0]

pub fn encode(canvas: Canvas) -> List<u8> {
  var out = copy signature[..]
  add_chunk(edit out, "IHDR", (edit chunk) => {
    chunk.put_be32(u32(canvas.width))
    chunk.put_be32(u32(canvas.height()))

    // The zeros choose the standard compression and filters, and no interlacing.
    chunk.extend([bits_per_pixel, indexed_color, 0, 0, 0])
  })

  add_chunk(edit out, "PLTE", (edit chunk) => {
    for ink in Ink.all { chunk.extend(ink.rgb.be_bytes()[1..]) }
  })

  add_chunk(edit out, "IDAT", (edit chunk) => {
    var compressor = zlib.Compressor(replace(edit chunk, []))
    for row in canvas.rows {
      compressor.add(no_filter)
      compressor.add(row)
    }

    chunk = compressor.finish()
  })

  add_chunk(edit out, "IEND", (edit _chunk) => {})
  out
}

// `fill` adds the contents straight to the output, so the length is filled in afterward.
fn add_chunk(edit out: List<u8>, name: Str, fill: fn(edit List<u8>)) {
  start = out.size
  out.put_be32(0)
  out.extend(name)
  fill(edit out)
  out.store_be32(start, u32(out.size - start - 8))
  out.put_be32(crc.crc32(0, out[start + 4..]))
}

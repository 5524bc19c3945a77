import codec
import tasks

// The expected bytes were put together with Python's struct and zlib.
test "a picture with a pixel of each ink" {
  var canvas = Canvas(4, 1)
  for x, ink in Ink.all { canvas.set(x, 0, ink) }
  chunks = [
    "89504e470d0a1a0a",
    "0000000d49484452000000040000000102030000008452e75e",
    "0000000c504c5445ffffff202428d01c140a5fd6cc428e71",
    "0000000a49444154780163900600001d001cb52e5048",
    "0000000049454e44ae426082",
  ]

  var file = List<u8>()
  write(canvas, piece => file.extend(piece))
  expect codec.hex(file) == chunks.join("")
}

type Pattern = List<Ink> where not it.is_empty()

// This takes 100 KB.
fn tiled(pattern: Pattern) -> Canvas {
  var canvas = Canvas(1000, 400)
  for y in 0..canvas.height() {
    for x in 0..canvas.width { canvas.set(x, y, pattern[(x + y) % pattern.size]) }
  }

  canvas
}

test "writing a picture takes little memory, whatever is in it" (pattern: Pattern) {
  canvas = tiled(pattern)
  size = tasks.isolated(limits: tasks.Limits { memory: 40_000 }, () => {
    var written = 0
    write(canvas, piece => { written += piece.size })
    written
  })

  expect size > 0
}

import codec

// The expected bytes were put together with Python's struct and zlib.
test "a picture with a pixel of each ink" {
  var canvas = Canvas(4, 1)
  for x, ink in Ink.all { canvas.set(x, 0, ink) }
  chunks = [
    "89504e470d0a1a0a",
    "0000000d49484452000000040000000102030000008452e75e",
    "0000000c504c5445ffffff202428d01c140a5fd6cc428e71",
    "0000000a49444154780163900600001d001cb52e5048",
    "0000000049454e44ae426082",
  ]

  expect codec.hex(encode(canvas)) == chunks.join("")
}

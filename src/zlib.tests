import codec

fn compress(pieces: [List<u8>]) -> List<u8> {
  var compressor = Compressor(), stream = List<u8>()
  for piece in pieces {
    compressor.add(piece)
    stream.extend(compressor.take_out())
  }

  stream + compressor.finish()
}

test "short streams are the same as the zlib library's" {
  expect codec.hex(compress([])) == "7801030000000001"
  expect codec.hex(compress([copy "abc".bytes])) == "78014b4c4a0600024d0127"
}

// The shortest length for each symbol from 257, as listed in RFC 1951.
const base_lengths = [
  3, 4, 5, 6, 7, 8, 9, 10, 11, 13, 15, 17, 19, 23, 27, 31, 35, 43, 51, 59, 67, 83, 99, 115, 131,
  163, 195, 227, 258,
]

fn read_symbol(edit reader: low_bits.Reader) -> Int {
  var code = 0
  for _ in 0..7 { code = code * 2 + reader.unsigned(1) }
  if code < 24 { return 256 + code }
  code = code * 2 + reader.unsigned(1)
  if code < 192 { return code - 48 }
  if code < 200 { return code - 192 + 280 }
  code * 2 + reader.unsigned(1) - 400 + 144
}

fn plain_decompress(stream: [u8]) -> List<u8> {
  var reader = low_bits.reader(stream), out = List<u8>()
  reader.skip(16 + 3)
  loop {
    symbol = read_symbol(edit reader)
    if symbol == 256 { return out }
    if symbol < 256 {
      out.push(u8(symbol))
    } else {
      extra = reader.unsigned(if 265 <= symbol < 285 { (symbol - 261) / 4 } else { 0 })
      distance = reader.unsigned(5) + 1
      for _ in 0..base_lengths[symbol - 257] + extra { out.push(out[out.size - distance]) }
    }
  }
}

fn plain_adler(bytes: [u8]) -> u32 {
  var a = 1, b = 0
  for byte in bytes {
    a = (a + byte) % 65521
    b = (b + a) % 65521
  }

  u32(b * 65536 + a)
}

fn round_trips(pieces: [List<u8>]) -> Bool {
  var whole = List<u8>()
  for piece in pieces { whole.extend(piece) }
  stream = compress(pieces)
  plain_decompress(stream) == whole and stream.be32(stream.size - 4) == plain_adler(whole)
}

test "any bytes come back" (pieces: List<List<u8>>) { expect round_trips(pieces) }

test "runs of every length and every byte come back" {
  for size in 0..600 { expect round_trips([List.filled(size, u8.wrap(size)) + [7]]) }
}

test "blank paper is small" { expect compress([List.filled(10_000, u8(0))]).size < 120 }

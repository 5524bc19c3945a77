// Writes a zlib stream (RFC 1950) of one DEFLATE block with the fixed codes (RFC 1951). A plot is
// mostly blank, so it only looks for runs of one byte, and needs no window or hash table.
import cursor/low_bits

const header: [u8; 2] = [0x78, 0x01]
const last_block_with_fixed_codes = 0b011
const end_of_block = 256
const min_repeat = 3
const max_repeat = 258
const adler_modulus = 65521

pub type Compressor {
  pub readonly out: List<u8> = [],  // the part of the stream that hasn't been taken yet
  waiting_bits: u64 = 0,            // these come after `out`
  waiting_count: Int = 0,
  sum: Int = 1,
  sum_of_sums: Int = 0,
}

pub fn Compressor.new() -> Compressor {
  var compressor = Compressor {}
  compressor.out.extend(header)
  compressor.put_bits(last_block_with_fixed_codes, 3)
  compressor
}

pub fn Compressor.add(edit self, bytes: [u8]) {
  var at = 0
  while at < bytes.size {
    byte = bytes[at]
    run = run_length(bytes[at..].first_items(1 + max_repeat))
    @put_symbol(byte)
    if run > min_repeat {
      @put_repeat(run - 1)
    } else {
      for _ in 1..run { @put_symbol(byte) }
    }

    // This advances the Adler-32 checksum over the whole run at once.
    @sum_of_sums = (@sum_of_sums + run * @sum + run * (run + 1) / 2 * byte) % adler_modulus
    @sum = (@sum + run * byte) % adler_modulus
    at += run
  }
}

pub fn Compressor.take_out(edit self) -> List<u8> { replace(edit @out, []) }

// Returns the rest of the stream.
pub fn Compressor.finish(take self) -> List<u8> {
  @put_symbol(end_of_block)
  low_bits.pad(edit @out, edit @waiting_bits, edit @waiting_count)
  @out.put_be32(u32((@sum_of_sums << 16) | @sum))
  @take_out()
}

// How many bytes at the start are the same as the first.
fn run_length(bytes: [u8]) -> Int {
  eight_copies = u64(bytes[0]) * 0x0101_0101_0101_0101
  var run = 1
  while bytes.le64(run) == eight_copies { run += 8 }
  while bytes.get(run) == bytes[0] { run += 1 }
  run
}

// Repeats the latest byte, as a match at a distance of 1.
fn Compressor.put_repeat(edit self, count: Int) {
  require min_repeat <= count <= max_repeat

  if count == max_repeat {
    @put_symbol(285)
  } else {
    // The symbols for lengths start at 257. After the first eight, each four take one more extra
    // bit.
    excess = count - min_repeat
    extra_bits = max(u64(excess).bit_width() - 3, 0)
    @put_symbol(257 + 4 * extra_bits + (excess >> extra_bits))
    @put_bits(excess, extra_bits)
  }

  @put_bits(0, 5)  // The code for the distance.
}

fn Compressor.put_symbol(edit self, symbol: Int) {
  code = fixed_codes[symbol]
  @put_bits(code.reversed_bits, code.width)
}

fn Compressor.put_bits(edit self, value: Int, count: Int) {
  low_bits.append(edit @out, edit @waiting_bits, edit @waiting_count, u64(value), count)
}

// Huffman codes go highest bit first, unlike everything else in the stream.
data Code { reversed_bits: u16, width: u8 }

const fixed_codes = List.filled_by(288, symbol => fixed_code(symbol))

// This is the table in section 3.2.6 of RFC 1951.
fn fixed_code(symbol: Int) -> Code {
  (bits, width) = match symbol {
    0..=143 => (0b0011_0000 + symbol, 8)
    144..=255 => (0b1_1001_0000 + symbol - 144, 9)
    256..=279 => (symbol - 256, 7)
    else => (0b1100_0000 + symbol - 280, 8)
  }

  var reversed = 0
  for bit in 0..width { reversed = (reversed << 1) | ((bits >> bit) & 1) }
  Code { reversed_bits: u16(reversed), width: u8(width) }
}

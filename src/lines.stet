// Splits a log into lines as its chunks arrive. A line ends in LF, CR LF or CR alone. io's
// `each_line` doesn't end one at CR alone, which would let a comment swallow the rings after it.
import ./problems { BadLine }

const line_ends = ascii_set("\r\n")
const byte_order_mark = "\u{feff}"

// A line is held whole, so without a limit a log that had lost its line ends would be too. This
// leaves room for a hundred thousand feelers.
pub const max_line_bytes = 1_000_000

// What may separate a line's words. `trim` drops a few more kinds of byte, such as a form feed.
pub fn is_blank(byte: u8) -> Bool { byte is ' ' | '\t' }

// `text` leaves out the line end. Only a log's last line can lack one.
pub data Line { text: [u8], has_end: Bool, number: Int }

pub type Splitter {
  line_number: Int = 1,    // of the line that's being read or handled
  partial: List<u8> = [],  // the part of that line that was in earlier chunks
  is_after_cr: Bool = false,
}
  claim @partial.size <= max_line_bytes

pub fn Splitter.new() -> Splitter { Splitter {} }

// Calls `handle` with each line that ends in this chunk.
pub fn Splitter.add<E>(edit self, chunk: [u8], handle: fn(Line) fails E) {
  var start: Size = 0
  while start < chunk.size {
    if replace(edit @is_after_cr, false) and chunk[start] == '\n' {
      start += 1
      continue
    }

    end = start + chunk[start..].find_in_or_end(line_ends)
    if @partial.size + (end - start) > max_line_bytes {
      fail BadLine { number: @line_number, problem: :too_long(max_line_bytes) }
    }

    if end == chunk.size {
      @partial.extend(chunk[start..])
      return
    }

    @end_line(chunk[start..end], has_end: true, handle)
    @is_after_cr = chunk[end] == '\r'
    start = end + 1
  }
}

// Calls `handle` with whatever came after the last line end.
pub fn Splitter.finish<E>(edit self, handle: fn(Line) fails E) {
  if not @partial.is_empty() { @end_line([], has_end: false, handle) }
}

// `rest` is the part of the line that's in this chunk. That's usually all of it, and isn't copied.
fn Splitter.end_line<E>(edit self, rest: [u8], has_end: Bool, handle: fn(Line) fails E) {
  proved require @partial.size + rest.size <= max_line_bytes

  if not @partial.is_empty() { @partial.extend(rest) }
  line = if @partial.is_empty() { rest } else { @partial[..] }
  text = if @line_number == 1 { line.strip_prefix(byte_order_mark) else line } else { line }
  handle(Line { text, has_end, number: @line_number })
  @partial.clear()
  @line_number += 1
}

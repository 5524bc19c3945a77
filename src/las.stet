// Reads the header of a LAS 2.0 log a line at a time, and keeps just what its rings need.
import ./length { Bounded }
import ./lines { is_blank }
import ./problems { BadLine, Problem }

const blanks = ascii_set_where(is_blank)
const word_ends = ascii_set_where(byte => is_blank(byte) or byte is '.' | ':')
const decimal_digits = ascii_set("0123456789")

// No ring could have a field for more. Without a limit, memory would grow with the header.
const max_columns = lines.max_line_bytes

type Section = version | well | columns | rings | other

table section_for(letter: u8?) -> Section {
  some('v' | 'V') => :version
  some('w' | 'W') => :well
  some('c' | 'C') => :columns
  some('a' | 'A') => :rings
  else            => :other
}

pub type Header {
  prefix: Text,
  section: Section? = none,
  pub readonly null: Bounded? = none,
  pub readonly is_feeler: List<Bool> = [],  // for each column, starting with the depth
  feelers: Size = 0,

  // The line of the first column since the latest feeler that begins as the next one would.
  lookalike_line: Int? = none,
}

pub fn Header.new(prefix: Str) -> Header { Header { prefix } }

// Whether the rest of the log is rings.
pub fn Header.is_done(self) -> Bool { @section == :rings }

// The line has been trimmed, and isn't blank or a comment.
pub fn Header.add_line(edit self, line: [u8], line_number: Int) {
  if line.strip_prefix("~") is some(title) {
    section = section_for(title.trim().first())
    if section is :rings { @check_feelers() }
    @section = section
    return
  }

  match @section else fail Problem.before_sections {
    :version => if value_of("WRAP", line) is some(value) {
      if not value.equals_no_case_ascii("NO") { fail Problem.wrapped }
    }
    :well => if value_of("NULL", line) is some(value) {
      @set_null(value)
    } else if line[..line.find_in_or_end(word_ends)].equals_no_case_ascii("NULL") {
      // If this line were skipped, its stand-in would be marked as damage.
      fail Problem.null_without_dot
    }
    :columns => @add_column(line, line_number)
    :other => {}
    :rings => panic("a header ends at ~A")
  }
}

// Only at the header's end is it known that a lookalike isn't followed by the feeler itself.
fn Header.check_feelers(self) {
  if @feelers == 0 { fail Problem.no_feelers(@prefix) }
  if @lookalike_line is some(number) {
    fail BadLine { number, problem: :misnamed_feeler(@feelers + 1) }
  }
}

// The value in `NAME.UNIT VALUE : remark`, if the line has this name.
fn value_of(name: Str, line: [u8]) -> [u8]? {
  (found, some(rest)) = line.cut('.') else return none
  if not found.trim().equals_no_case_ascii(name) { return none }
  rest[rest.find_in_or_end(blanks)..].cut(':').0.trim()
}

fn Header.set_null(edit self, value: [u8]) {
  if @null is not none { fail Problem.second_null }
  (number, end) = length.scan(value, 0) else fail Problem.bad_null
  if end < value.size { fail Problem.bad_null }
  @null = number
}

// What a column is, going by its name.
type Column =
  | next_feeler
  | feeler_out_of_order
  | lookalike  // It begins as the next feeler's name would, but has more after the number.
  | other

fn Header.add_column(edit self, line: [u8], line_number: Int) {
  name = @column_name(line) else fail Problem.no_dot
  if @is_feeler.size == max_columns { fail Problem.too_many_columns }

  // The first column is the depth, whatever it's named.
  column: Column = if @is_feeler.is_empty() { :other } else { @column_named(name) }
  match column {
    :next_feeler => {
      @feelers += 1
      @lookalike_line = none
    }
    :feeler_out_of_order => fail Problem.out_of_order(@feelers + 1)
    :lookalike => if @lookalike_line is none { @lookalike_line = line_number }
    :other => {}
  }

  @is_feeler.push(column is :next_feeler)
}

// Returns none if the name has no dot after it.
fn Header.column_name(self, line: [u8]) -> [u8]? {
  (name, some(_)) = line.cut('.') else return none

  // In "R3 : feeler no. 3" the dot is the remark's, and the feeler would pass for another column.
  if name.cut(':') is (before_remark, some(_)) {
    word = before_remark[..before_remark.find_in_or_end(blanks)]
    if @column_named(word) is :next_feeler | :feeler_out_of_order { return none }
  }

  name.trim()
}

fn Header.column_named(self, name: [u8]) -> Column {
  if not name.starts_with_no_case_ascii(@prefix) { return :other }
  digits_end = name.skip(@prefix.size, decimal_digits)
  digits = name[@prefix.size..digits_end]
  if digits.is_empty() { return :other }

  is_next = digits.to_int() == @feelers + 1
  if digits_end == name.size {
    if is_next { :next_feeler } else { :feeler_out_of_order }
  } else {
    if is_next { :lookalike } else { :other }
  }
}

// Reads a caliper log a line at a time. Each line is a ring: a depth, and then the radius that each
// feeler measured there. Only the latest ring is kept. A LAS log has a header first, and its
// rings may have other columns too.
import ./las { Header }
import ./length { Bounded, Radius, Reading }
import ./lines { Line, is_blank }
import ./missing { Missing }
import ./problems { BadLine, Problem }

// What a spreadsheet puts in a cell that it can't work out. Each would pass for a comment.
const spreadsheet_errors: List<Text> = [
  "#N/A", "#REF!", "#VALUE!", "#DIV/0!", "#NUM!", "#NAME?", "#NULL!",
]

// Whether the tool was going down the well or coming up.
pub table Direction | sign: Int {
  down              | 1
  up                | -1
}

pub type Parser {
  pub readonly missing: Missing,
  pub readonly header: Header?,  // Only a LAS log has one.
  pub readonly ring_count: Int = 0,
  pub readonly depth: Bounded = 0,
  pub readonly radii: List<Reading> = [],
  pub readonly direction: Direction? = none,  // This is unknown until the depth first changes.
  pub readonly name_count: Int? = none,       // Column names are optional.
}
  claim @ring_count >= 0
  claim if @header is some(header) and header.is_done() and header.null is some(null) {
    @missing.stand_ins.has(null)
  }

// The log is LAS if there's a prefix for its feelers' names.
pub fn Parser.new(missing: Missing = Missing {}, las_prefix: Text? = none) -> Parser {
  Parser { missing, header: las_prefix.map(prefix => Header(prefix)) }
}

pub spec fn Parser.is_in_header(self) -> Bool { @header is some(header) and not header.is_done() }

spec fn Parser.is_names(self, text: [u8]) -> Bool {
  @header is none and @ring_count == 0 and text.starts_with_no_case_ascii("dept")
}

pub spec fn Parser.skips(self, text: [u8]) -> Bool {
  text.is_empty()
    or (text[0] == '#' and every error in spreadsheet_errors { not text.starts_with(error) })
    or @is_in_header()
    or (@is_names(text) and @name_count is none)
}

pub spec fn Parser.name_count_after(self, text: [u8]) -> Int? {
  if @is_names(text) { count_names(text) } else { @name_count }
}

pub spec fn Parser.names_fit(self, radii: [Reading]) -> Bool {
  @name_count is none or @name_count == radii.size + 1
}

// Returns true if the line is a ring, which is then in `depth` and `radii`. Returns false for a
// blank line, a comment, a line of a LAS header, or the one line of column names above the first
// ring.
pub fn Parser.parse_line(edit self, line: Line) -> Bool {
  spec text = line.text.trim()

  // Any other line is a ring or is refused.
  claim ((succeeds and not result) or (fails and (old self).is_in_header()))
    == (old self).skips(text)
  claim if succeeds and not result {
    identical(self, Parser {
      ..old self,
      name_count: @name_count,
      header: @header,
      missing: @missing,
    })
  }

  claim (old self).is_in_header() or @header == old @header

  claim if succeeds and result { @ring_count == old @ring_count + 1 and not @radii.is_empty() }

  // All that changes about what's missing is that a header's NULL becomes a stand-in at its end.
  claim identical(@missing, Missing { ..old @missing, stand_ins: @missing.stand_ins })
  claim if (old self).is_in_header() and not @is_in_header() and @header?.null is some(null) {
    @missing.stand_ins == old @missing.stand_ins + [null]
  } else {
    @missing.stand_ins == old @missing.stand_ins
  }

  // No stand-in or ignored field passes for a reading, and none goes missing unasked.
  claim if succeeds and result {
    @missing.is_left_out(@radii) and @missing.accounts_for(@radii)
  }

  // A ring with no line end is refused for that, whatever else is wrong with it.
  claim (fails BadLine { problem: :no_line_end, .. })
    == (not line.has_end and not (old self).skips(text) and not (old self).is_names(text))

  // The names are counted and never forgotten, and the first ring has a field for each.
  claim if succeeds { @name_count == (old self).name_count_after(text) }
  claim if succeeds and result and old @ring_count == 0 { @names_fit(@radii) }

  // The depth never turns back.
  claim if succeeds and result {
    if old @ring_count == 0 or @depth == old @depth {
      @direction == old @direction
    } else {
      @direction == (if @depth > old @depth { :down } else { :up })
        and (old @direction is none or @direction == old @direction)
    }
  }

  @add_line(line) catch Problem(problem) { fail BadLine { number: line.number, problem } }
}

// This, `add_ring` and `read_fields` are inline because a log is read up to 4% slower otherwise.
inline fn Parser.add_line(edit self, line: Line) -> Bool {
  text = line.text.trim()
  kind = @kind_of(text)
  match kind {
    :blank | :comment => {}
    :header => @add_to_header(text, line.number)
    :names => @set_names(text)
    :ring => @add_ring(text, line.has_end)
  }

  kind is :ring
}

type LineKind = blank | comment | header | names | ring

fn Parser.kind_of(self, text: [u8]) -> LineKind {
  if text.is_empty() { return :blank }
  if @header is some(header) and not header.is_done() {
    return if text[0] == '#' { :comment } else { :header }
  }

  if text[0] == '#' and not spreadsheet_errors.any(error => text.starts_with(error)) {
    return :comment
  }

  // If any line that isn't numbers counted as column names, a garbled first ring would be lost.
  may_be_names = @header is none and @ring_count == 0
  if may_be_names and text.starts_with_no_case_ascii("dept") { :names } else { :ring }
}

fn Parser.add_to_header(edit self, text: [u8], line_number: Int) {
  edit header = @header else panic("only a LAS log has lines of a header")
  header.add_line(text, line_number)
  if header.is_done() and header.null is some(null) { @missing.stand_ins.push(null) }
}

fn Parser.set_names(edit self, text: [u8]) {
  if @name_count is not none { fail Problem.second_names }
  @name_count = count_names(text)
}

// Only a ring's first fault is reported, so users see the order of these steps.
inline fn Parser.add_ring(edit self, text: [u8], has_end: Bool) {
  @check_text(text, has_end)
  earlier_count = @radii.size
  depth = @read_fields(text)
  @check_count(earlier_count)
  @move_to(depth)
  @ring_count += 1
}

// Refuses a line whose fields could be read, but might not be the ones that were measured.
fn Parser.check_text(self, text: [u8], has_end: Bool) {
  // What's left of a number that was cut short is still a number.
  if not has_end { fail Problem.no_line_end }

  // An empty cell would renumber the later feelers, and only a list of columns would show that.
  if @header is none and @name_count is none and has_empty_cell(text) { fail Problem.empty_cell }
}

// Returns the depth, and replaces `radii`.
inline fn Parser.read_fields(edit self, text: [u8]) -> Bounded {
  // With constants, a plain log gets its own copy of the loop, which tests for nothing else.
  if @header is none and @missing.is_empty() {
    parse_fields(text, Missing {}, none, edit @radii)
  } else {
    parse_fields(text, @missing, @header, edit @radii)
  }
}

// The first ring has to fit any column names, and each later one has to fit the ring before.
fn Parser.check_count(self, earlier_count: Size) {
  if @radii.is_empty() { fail Problem.no_radii }
  if @ring_count > 0 {
    if @radii.size != earlier_count { fail Problem.wrong_count(@radii.size, earlier_count) }
  } else if @name_count is some(names) and names != @radii.size + 1 {
    fail Problem.names_dont_fit(@radii.size + 1, names)
  }
}

fn Parser.move_to(edit self, depth: Bounded) {
  if @ring_count > 0 and depth != @depth {
    direction: Direction = if depth > @depth { :down } else { :up }
    if @direction is some(before) and before != direction { fail Problem.depth_turns_back }
    @direction = direction
  }

  @depth = depth
}

// Between commas, a name may have blanks in it or be empty.
fn count_names(text: [u8]) -> Int {
  if text.has(',') { return text.split(',').count() }
  var names = 0
  for at, byte in text {
    if not is_blank(byte) and (at == 0 or is_blank(text[at - 1])) { names += 1 }
  }

  names
}

// Whether a trimmed line with no commas has two tabs with only spaces between them.
fn has_empty_cell(text: [u8]) -> Bool {
  if text.has(',') or not text.has('\t') { return false }
  if text.contains("\t\t") { return true }

  // The searches only save time, since a split is much slower.
  text.contains(" \t")
    and text.contains("\t ")
    and text.split('\t').any(cell => cell.all(byte => byte == ' '))
}

// Returns the depth, and replaces `radii` with the feelers' fields.
inline fn parse_fields(
  text: [u8],
  missing: Missing,
  header: Header?,
  edit radii: List<Reading>,
) -> Bounded {
  claim if succeeds { missing.is_left_out(radii) and missing.accounts_for(radii) }

  radii.clear()

  // A line keeps to one separator, so that "100,5 78,2" isn't taken for four numbers.
  has_commas = text.has(',')
  var at: Size = 0
  depth = next_field(text, edit at, has_commas) else fail Problem.bad_number(1)
  var fields = 1
  while at <= text.size {
    invariant missing.is_left_out(radii) and missing.accounts_for(radii)

    fields += 1
    if header is some(listed) and listed.is_feeler.get(fields - 1) != true {
      _ = next_word(text, edit at, has_commas)
    } else if missing.ignored.has(radii.size) {
      _ = next_word(text, edit at, has_commas)
      radii.push(none)
    } else if next_field(text, edit at, has_commas) is some(number) {
      if missing.stand_ins.has(number) {
        radii.push(none)
      } else {
        radius = Radius.of(number) else fail Problem.negative_radius(radii.size + 1)
        radii.push(radius)
      }
    } else if missing.allows_empty and next_word(text, edit at, has_commas).is_empty() {
      radii.push(none)
    } else {
      fail Problem.bad_number(fields)
    }
  }

  if header is some(listed) and fields != listed.is_feeler.size {
    fail Problem.columns_dont_fit(fields, listed.is_feeler.size)
  }

  depth
}

// Reads a number and the separator after it. The last field leaves `at` past the end of the text.
// A field that isn't a number leaves it where it was.
inline fn next_field(text: [u8], edit at: Size, has_commas: Bool) -> Bounded? {
  (number, number_end) = try length.scan(text, skip_blanks(text, at))

  // Usually the separator comes next, and there's no need to look for blanks.
  separator: u8 = if has_commas { ',' } else { ' ' }
  if text.get(number_end) == separator {
    at = number_end + 1
    return number
  }

  end = if has_commas { skip_blanks(text, number_end) } else { number_end }
  if end < text.size and text[end] != ',' and not is_blank(text[end]) { return none }
  at = end + 1
  number
}

// Like `next_field`, for a field that may hold anything.
fn next_word(text: [u8], edit at: Size, has_commas: Bool) -> [u8] {
  start = skip_blanks(text, at)
  var end = start
  while end < text.size and text[end] != ',' and (has_commas or not is_blank(text[end])) {
    end += 1
  }

  at = end + 1
  text[start..end]
}

inline fn skip_blanks(text: [u8], start: Size) -> Size {
  var at = start
  while at < text.size and is_blank(text[at]) { at += 1 }
  at
}

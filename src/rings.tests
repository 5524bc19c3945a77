fn whole_line(text: Str, index: Int) -> Line {
  Line { text: text.bytes, has_end: true, number: index + 1 }
}

// Returns each ring as "depth: radius radius", with "?" for a missing one.
fn parse(log: Str, missing: Missing = Missing {}, las_prefix: Text? = none) -> List<Text> {
  var parser = Parser(missing, las_prefix), found = List<Text>()
  for index, line in log.lines() {
    is_ring = parser.parse_line(whole_line(line, index)) catch refusal { fail refusal.problem }
    if is_ring {
      radii =
        parser.radii.map(reading => reading.map(radius => length.format(radius)) else "?").join(" ")
      found.push("{length.format(parser.depth)}: {radii}")
    }
  }

  found
}

test "fields are separated by commas or by blanks" {
  expect parse(each("1.5,7,8", "1.5 7 8", " 1.5\t 7  8 ", "1.5 , 7,\t8")) == ["1.5: 7 8"]
}

test "two tabs are just blanks in a ring with commas, or where the columns are listed" {
  expect parse("1,\t\t7\t \t,8") == ["1: 7 8"]
  expect parse("depth f1 f2\n1\t\t7\t \t8") == ["1: 7 8"]
  expect parse("depth f1 f2\n1\t\t8") fails :names_dont_fit(2, 3)
  expect parse("#depth f1 f2\n1\t\t7\t \t8") fails :empty_cell
  expect parse_las("1\t\ta\t \t7 b 8 c") == ["1: 7 8"]
}

test "blank lines, comments and column names aren't rings" {
  expect parse("# well 7\nDEPTH,F1\n\n1,7\n  # stuck\n2,8") == ["1: 7", "2: 8"]
}

test "a log may run either way, and may pause" {
  expect parse("-1 7\n-1 7\n2 7\n2 7\n3 7").size == 5
  expect parse("3 7\n3 7\n2 7\n2 7\n-1 7").size == 5
  expect parse("1 7\n2 7\n2 7\n1.9 7") fails :depth_turns_back
  expect parse("2 7\n1 7\n1.1 7") fails :depth_turns_back
}

test "no line is skipped or guessed at" {
  expect parse("l00,7,8") fails :bad_number(1)
  expect parse("1,7\ndepth,f1") fails :bad_number(1)
  expect parse("1,,8") fails :bad_number(2)
  expect parse("1,7,") fails :bad_number(3)
  expect parse("1 7-8") fails :bad_number(2)
  expect parse("100,5 78,2") fails :bad_number(2)
  expect parse("1 7\r2 8") fails :bad_number(2)
  expect parse("1 7 -999.25") fails :negative_radius(2)
  expect parse("1") fails :no_radii
  expect parse("1 7 8\n2 7") fails :wrong_count(1, 2)
  expect parse("1 7 8\n2 7 8 9") fails :wrong_count(3, 2)
}

test "a radius that equals a stand-in is missing, but a depth is read as it stands" {
  missing = Missing { stand_ins: [-999.25, 0] }
  expect parse("-999.25 -999.2500 7\n0 -0.0 999.25", missing) == ["-999.25: ? 7", "0: ? 999.25"]
  expect parse("1 7 -999.250001", missing) fails :negative_radius(2)
  expect parse("1,,7", missing) fails :bad_number(2)
}

test "an empty radius may be missing, but not an empty depth or a garbled radius" {
  missing = Missing { allows_empty: true }
  expect parse("1,, \t,7,", missing) == ["1: ? ? 7 ?"]
  expect parse("1\t\t7", missing) fails :empty_cell
  expect parse(",7", missing) fails :bad_number(1)
  expect parse("1,,{each("NaN", "-", "7 8")}", missing) fails :bad_number(3)
}

test "an ignored feeler's field may hold anything, but has to be there" {
  missing = Missing { ignored: Set.of([1]) }
  word = each("8", "-1", "NaN", "7x")
  expect parse("1 7 {word} 9\n2,7,{word},9\n3,7,,9\n4,7, n a ,9", missing)
    == ["1: 7 ? 9", "2: 7 ? 9", "3: 7 ? 9", "4: 7 ? 9"]
  expect parse("1,7,{word},", missing) fails :bad_number(4)
  expect parse("1 7 {word}\n2 7", missing) fails :wrong_count(1, 2)
}

fn parse_las(rings: Str, missing: Missing = Missing {}) -> List<Text> {
  header = "# well 7\n\n~W\nNULL. -9 :\n ~C\nD.\nA.\nR1.\n#R2.\nB.\nR2.\nC.\n~A\n"
  parse("{header}{rings}", missing, "R")
}

test "a LAS ring's other columns may hold any word" {
  expect parse_las(each("1 -5 7\t10:15 8 #", "1,,7, a b ,8,", "\n# stuck\n1 ~ 7 -9 8 1E3"))
    == ["1: 7 8"]
}

test "NULL is a stand-in beside the user's, and ignored feelers go by their own numbers" {
  expect parse_las("-9 a -9.0 b 0 c") == ["-9: ? 0"]
  expect parse_las("-9 a -9.0 b 0 c", Missing { stand_ins: [0] }) == ["-9: ? ?"]
  expect parse_las("1 a 7 b x c", Missing { ignored: Set.of([1]) }) == ["1: 7 ?"]
  expect parse_las("1,a,7,b,,c") fails :bad_number(5)
  expect parse_las("1 a 7 b -8 c") fails :negative_radius(2)
}

test "a LAS ring has exactly one field for each column" {
  expect parse_las("1") fails :columns_dont_fit(1, 6)
  expect parse_las("1 a 7 b 8") fails :columns_dont_fit(5, 6)
  expect parse_las("0 a 7 b 8 c\n{each("1 a 7 b 8 c x", "1,a,7,b,8,c,")}") fails :columns_dont_fit(
    7,
    6,
  )
}

test "everything after ~A is a ring, by the rules for any other" {
  expect parse_las(each("~Other", "~A", "DEPT A R1 B R2 C")) fails :bad_number(1)
  expect parse_las("1 a 7e0 b 8 c") fails :bad_number(3)
  expect parse_las("1 a 7 b 8 c\n2 a 7 b 8 c\n-9 a 7 b 8 c") fails :depth_turns_back
}

test "after any header, each spreadsheet error begins a ring, and a near miss begins a comment" {
  error = each("#N/A", "#REF!", "#VALUE!", "#DIV/0!", "#NUM!", "#NAME?", "#NULL!")
  near_misses: List<Text> = [
    error.lower_ascii(),
    error[..error.size - 1],
    "#{error}",
    "# {error[1..]}",
    "#####",
  ]
  indent = each("", " \t")
  for rest in ["", ",7,8", " 7 8", "\t7\t8", "x"] {
    line = "{indent}{error}{rest}"
    for above in ["", "depth f1 f2\n", "1 7 8\n"] {
      expect parse("{above}{line}") fails :bad_number(1)
      for start in near_misses { expect parse("{above}{start}{rest}") == parse(above) }
    }

    expect parse_las(line) fails :bad_number(1)
    expect parse("{line}\n~C\nD.\n{line}\nR1.\n~A\n1 7", las_prefix: "R") == ["1: 7"]
  }
}

// Returns the first line that's refused, with the reason.
fn first_refusal(log: [Text]) -> (Int, Text)? {
  var parser = Parser()
  for index, line in log {
    _ = parser.parse_line(whole_line(line, index)) catch refusal {
      return (refusal.number - 1, "{refusal.problem}")
    }
  }

  none
}

fn misfit(fields: Int, names: Int) -> Text {
  "this ring has {fields} fields, but the column names number {names}"
}

test "every short line of names fits just the rings that have a field for each" {
  alphabet = "a, \t\u{c}"
  for code in 0..alphabet.size.pow(5) {
    var line = "dept"
    for place in 0..5 {
      line.push(alphabet[code / alphabet.size.pow(place) % alphabet.size])
    }

    names = if line.has(',') {
      line.split(',').count()
    } else {
      line.trim().replace("\t", " ").split(' ').filter(name => name != "").size
    }

    for fields in 2..=7 {
      expect first_refusal([line, "1" + " 7".repeat(fields - 1)])
        == if fields == names { none } else { (1, misfit(fields, names)) }
    }
  }
}

type Width = Int where 2 <= it <= 4
type Preamble = blank | comment | names(Width)

test "whatever is above the first ring, it may have one line of names, which has to fit" (
  preamble: List<Preamble>,
  fields: Width,
) {
  var log = List<Text>(), named = List<(Int, Int)>()
  for index, line in preamble {
    if line is :names(width) { named.push((index, width)) }
    log.push(match line {
      :blank => ""
      :comment => "# depth,f1"
      :names(width) => "Depth (m)" + ",F 1".repeat(width - 1)
    })
  }

  log.push("1" + ",7".repeat(fields - 1))
  expected: (Int, Text)? = match named {
    [_, (second, _), ..] => (second, "this is a second line of column names")
    [(_, width)] if width != fields => (preamble.size, misfit(fields, width))
    else => none
  }

  expect first_refusal(log) == expected
}

table Padding | spaces: Str {
  tight       | ""
  narrow      | " "
  wide        | "   "
}

data Cell { number: u8?, before: Padding, after: Padding }

fn Cell.text(self) -> Text {
  "{@before.spaces}{@number.map(number => "{number}") else ""}{@after.spaces}"
}

test "each radius of a row with tabs stays in its own column, or the ring is refused" (
  cells: List<Cell>,
  is_first_ring: Bool,
) {
  row = ["1"] + cells.map(cell => cell.text()) + ["7"]
  edge = each("", "\t \t")
  var log: List<Text> = if is_first_ring { [] } else { ["0" + "\t7".repeat(row.size - 1)] }
  log.push("{edge}{row.join("\t")}{edge}")
  if cells.all(cell => cell.number is not none) {
    expect parse(log.join("\n")).last() == "1: {row[1..].map(cell => cell.trim()).join(" ")}"
  } else {
    expect first_refusal(log) is some((index, reason))
      and index == log.size - 1
      and reason.contains("tabs")
  }
}

// The plain version, which splits the line first and has the library read each number.
fn plain_fields(line: Str, missing: Missing) -> List<length.Length?>? {
  fields = if line.has(',') { line.split(',').list() } else { line.words().list() }
  if fields.is_empty() { return none }
  var numbers = List<length.Length?>()
  for column, field in fields {
    if column > 0
        and (missing.ignored.has(column - 1) or (missing.allows_empty and field.is_blank())) {
      numbers.push(none)
      continue
    }

    number = try length.Length.from_float(try field.trim().to_float(), :half_up)
    if column > 0 and missing.stand_ins.any(stand_in => stand_in == number) {
      numbers.push(none)
      continue
    }

    if number.abs() >= 1_000_000_000 or (number < 0 and column > 0) { return none }
    numbers.push(number)
  }

  numbers
}

test "every short line is read as the plain version reads it" {
  missing = each(
    Missing {},
    Missing { stand_ins: [0, -7], allows_empty: true },
    Missing { ignored: Set.of([0]) },
  )
  alphabet = "07.-, "
  for code in 0..alphabet.size.pow(6) {
    var padded = ""
    for place in 0..6 {
      padded.push(alphabet[code / alphabet.size.pow(place) % alphabet.size])
    }

    line = padded.trim()
    var radii = List<Reading>()
    if plain_fields(line, missing) is some(numbers) {
      expect parse_fields(line, missing, none, edit radii) == numbers[0]
      expect radii.map(radius => radius?.units) == numbers[1..].map(number => number?.units)
    } else {
      expect parse_fields(line, missing, none, edit radii) fails _
    }
  }
}

test "no bytes make the parser panic" (lines: List<(List<u8>, Bool)>) {
  var parser = Parser()
  for index, (text, has_end) in lines {
    _ = parser.parse_line(Line { text, has_end, number: index + 1 }) catch _ { return }
  }
}

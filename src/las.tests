fn header_of(text: Str, prefix: Str = "R") -> Header {
  var header = Header(prefix)
  for index, line in text.lines() { header.add_line(line, index + 1) }
  header
}

test "a section is known by its letter alone, in either case" {
  expect header_of("~{each("W", "well data", " Wx")}\nNULL. 9").null == 9
  expect header_of("~c\nD.\nR1.\n~{each("A", "ascii D R1")}").is_done()
  other = header_of("~W\n~{each("", "P", "Other")}\nNULL. 9\nWRAP. YES\nR1.\nany text")
  expect other.null is none and other.is_feeler.is_empty() and not other.is_done()
  expect header_of("VERS. 2.0 :\n~V") fails :before_sections
}

test "a value runs from the blank after the unit to the next colon" {
  line = each("NULL. -9.5", "null .MM\t-9.50: a.b: c", "Null.a:b.c  -9.5  :")
  expect header_of("~W\n{line}").null == -9.5
  expect header_of("~W\nNULL.-9.5 : the unit") fails :bad_null
}

test "NULL has to be one plain decimal, given once" {
  expect header_of(
    "~W\nNULL. {each("", "NaN", "1e3", "+1", "1 2", "1000000000")} :"
  ) fails :bad_null
  expect header_of("~W\nNULL. 0\n{each("", "~W\n")}NULL. 0") fails :second_null
}

test "in ~W, the word NULL needs a dot next" {
  word = each("NULL", "null", "nUlL")
  rest = each("", " 3", " 9999 :", "\t9999.25 :", ":", ": no. 9", " : 9.", " MM. 9")
  expect header_of("~W\n{each("", "NULL. 0\n")}{word}{rest}") fails :null_without_dot
}

test "a longer word needs no dot, and nor does NULL in another section" {
  expect header_of("~W\n{each("NULLS 3 : count", "NULL2", "NULL=9", "NUL 9", "X NULL 9")}").null
    is none
  expect header_of("~{each("V", "P", "Other")}\nNULL 9999 :").null is none
}

test "WRAP has to be NO" {
  _ = header_of("~V\nWRAP. NO : one line\nwrap .  no")
  expect header_of("~V\nWRAP. NO\nwrap.{each(" YES :", " : NO", "NO :", " NOT")}") fails :wrapped
}

test "other lines are skipped, and so are NULL and WRAP in each other's sections" {
  expect header_of("~V\nNULL. 1\nno dot\n~W\nWRAP. YES\nNULLS. 2\nX. NULL. 4").null is none
}

test "the feelers are the later columns that are named by the prefix and then only digits" {
  columns =
    "FING1.M\nTENS.\nFING01.MM : a\nFING.\nFINGMAX.\nFing2 .\nFING3A.\nXFING3.\nFING-3.\nT:1.S"
  expect header_of("~C\n{columns}", "fing").is_feeler
    == [false, false, true, false, false, true, false, false, false, false]
  expect header_of("~C\nD.\nR01.\n~W\n~C\nR02.\nR3.", "R0").is_feeler == [false, true, true, false]
}

test "the depth's column is never taken for a misnamed feeler" {
  expect header_of("~C\nR1_X.\nR1.\n~A").is_feeler == [false, true]
  expect header_of("~C\nR1_X.\n~A") fails :no_feelers(_)
}

test "a column needs its own dot" {
  expect header_of(
    "~C\nD.\nR1.\n{each("TENS : lb", "R2", "R2: no. 2", "R2 MM : no. 2")}"
  ) fails :no_dot
}

test "there have to be feelers, numbered from 1 in order" {
  expect header_of("{each("", "~C\n", "~C\nR1.\n", "~C\nD.\nF1.\n")}~A") fails :no_feelers(_)
  expect header_of("~C\nD.\nR{each(0, 2)}.") fails :out_of_order(1)
  expect header_of("~C\nD.\nR1.\nR{each("1", "3", "9".repeat(30))}.") fails :out_of_order(2)
  expect header_of("~C\nD.\nR{"0".repeat(30)}1.").feelers == 1
}

test "no line makes the header panic" (line: List<u8>, prefix: Text) {
  var header = header_of(each("~V", "~W", "~C\nD."), prefix)
  header.add_line(concat([each("", "~", "NULL.", prefix), line]), 3) catch _ {}
}

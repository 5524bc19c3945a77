// Writes any line end as LF.
fn show(line: Line) -> Text {
  line.text.utf8_lossy() + if line.has_end { "\n" } else { "" }
}

fn split(chunks: [[u8]]) -> List<Text> {
  var splitter = Splitter(), found = List<Text>()
  for chunk in chunks { splitter.add(chunk, line => found.push(show(line))) }
  splitter.finish(line => found.push(show(line)))
  expect splitter.line_number == found.size + 1
  found
}

test "a line ends in LF, CR LF or CR, and the last may have no end" {
  expect split(["a\nb\r\nc\rd\n\re".bytes]) == ["a\n", "b\n", "c\n", "d\n", "\n", "e"]
}

test "a byte-order mark is dropped only at the start, even if it comes in pieces" {
  log = "\u{feff}a\n\u{feff}b".bytes
  cut = each(0..=log.size)
  expect split([log[..cut], log[cut..]]) == ["a\n", "\u{feff}b"]
}

test "every short log is split as the plain version splits it, wherever its chunks end" {
  alphabet = "a\r\n"
  for code in 0..alphabet.size.pow(6) {
    var log = ""
    for place in 0..6 {
      log.push(alphabet[code / alphabet.size.pow(place) % alphabet.size])
    }

    plain = log.replace("\r\n", "\n").replace("\r", "\n")
    var expected = plain.trim_suffix("\n").split('\n').map(line => "{line}\n")
    if not plain.ends_with("\n") { _ = expected[expected.size - 1].pop() }
    for first in 0..=6 {
      for second in first..=6 {
        bytes = log.bytes
        expect split([bytes[..first], bytes[first..second], bytes[second..]]) == expected
      }
    }
  }
}

test "a line may be as long as the limit and no longer, wherever its chunks end" {
  longest = "7".repeat(max_line_bytes)
  cut = each(0, 1, max_line_bytes)
  (end, shown) = each(("", ""), ("\r\n", "\n"))
  expect split([longest[..cut].bytes, "{longest[cut..]}{end}".bytes]) == [longest + shown]
  expect split([longest[..cut].bytes, "{longest[cut..]}7{end}".bytes]) fails BadLine {
    number: 1,
    problem: :too_long(1_000_000),
  }
}

// Depths and radii, in whatever units the log uses. They're exact decimals, so a reading that's
// right on the warning limit is never pushed past it by binary rounding.

pub type Length = Decimal(6)

// Nine whole digits leave room in 64 bits to scale a length to pixels.
pub type Bounded = Length where -1_000_000_000 < it < 1_000_000_000
pub type Positive = Length where 0 < it < 1_000_000_000
pub type Radius = Bounded where it >= 0

// What a feeler measured in one ring, or none if that's missing.
pub type Reading = Radius?

const max_whole = 999_999_999

// What a digit is worth in millionths, at each place after the point.
const place_values = [100_000, 10_000, 1000, 100, 10, 1]

// Reads a plain decimal, such as -12.5, that begins at `start`. Returns it and the position after
// it. Digits past the sixth place are rounded off, since exported floats often trail noise there.
pub inline fn scan(text: [u8], start: Size) -> (Bounded, Size)? {
  claim if result is some((_, end)) { start < end <= text.size }

  is_negative = text.get(start) == '-'
  first_digit = start + Int(is_negative)
  var at = first_digit, whole = 0
  while digit_at(text, at) is some(digit) {
    whole = whole * 10 + digit
    if whole > max_whole { return none }
    at += 1
  }

  var units = whole * 1_000_000, has_digits = at > first_digit
  if text.get(at) == '.' {
    at += 1
    first_place = at
    while digit_at(text, at) is some(digit) {
      place = at - first_place
      if place < place_values.size {
        units += digit * place_values[place]
      } else if place == place_values.size and digit >= 5 {
        units += 1
      }

      has_digits = true
      at += 1
    }
  }

  if not has_digits { return none }
  (try Bounded.of(Length.units(if is_negative { -units } else { units })), at)
}

inline fn digit_at(text: [u8], at: Int) -> Int? {
  byte = try text.get(at)
  if byte.is_digit() { Int(byte - '0') } else { none }
}

pub fn format(value: Length) -> Text { value.text().without_trailing_zeros() }

// Writes a multiple of `step` with as many places as `step` has, so that a column of them lines up.
pub fn format_like(value: Length, step: Positive) -> Text {
  text = value.text()
  text[..text.size - (step.text().size - format(step).size)]
}

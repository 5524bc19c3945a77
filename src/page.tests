import ./length { Radius }
import ./pictures { read_text }

// Plots a ring on each row, and reads the margin back from the pixels. The normal radius is 50, and
// the limit is 2. A departure of 1 is as high as a row.
fn margin(rings: [List<Reading>], depth: Str = "7.5", ignored: [Size] = []) -> List<Text> {
  projection = Projection { feelers: rings[0].size, limit: 2, relief: 20 }
  var page = Page(projection, allows_missing_marks: rings.any(ring => ring.has(none)))
  for row, ring in rings {
    var band = Band(ring.size, 50)
    band.add(ring)
    page.add(band, row, depth, Set.of(ignored))
  }

  List.filled_by(rings.size, row => {
    read_text(page.canvas, Layout(projection).margin_left, page.canvas.width, layout.text_top(row))
  })
}

test "damage in plain view is marked, and sound pipe isn't" {
  expect margin([[50, 52.5, 47], [50, 52, 48]]) == ["7.5 ▲ 2.5 F2 ▼ 3 F3", ""]
}

test "a pit behind a taller one is marked as hidden, until it clears it by a pixel" {
  expect margin([[50], [56], [53], [54], [53.1]])[1..]
    == ["7.5 ▲ 6 F1", "7.5 ▲ 3 F1 HIDDEN F1", "7.5 ▲ 4 F1 HIDDEN F1", "7.5 ▲ 3.1 F1"]
}

test "the ground starts at the first profile, so a pit can be seen under that one's arch" {
  expect margin([[56], [53]]) == ["7.5 ▲ 6 F1", "7.5 ▲ 3 F1"]
}

test "a dent is hidden by the ground in front, unless it comes out underneath" {
  expect margin([[50], [50], [50], [47.5], [45]])[3..] == ["7.5 ▼ 2.5 F1 HIDDEN F1", "7.5 ▼ 5 F1"]
}

test "damage that runs off the plot is marked as hidden" {
  expect margin([[500, 0]]) == ["7.5 ▲ 450 F1 HIDDEN F1 ▼ 50 F2 HIDDEN F2"]
}

test "damage between two gaps is marked as hidden, and just once if it's off the plot too" {
  expect margin([[50, none, 56, none, 50, 57]], ignored: [1, 3]) == ["7.5 ▲ 7 F6 HIDDEN F3"]
  expect margin([[47, none]], ignored: [1]) == ["7.5 ▼ 3 F1 HIDDEN F1"]
  expect margin([[53, none, 500, none]], ignored: [1, 3]) == ["7.5 ▲ 450 F3 HIDDEN F3 +1"]
}

test "the longest marks fit in the margin" {
  var ring = List.filled(1001, some(Radius(50)))
  ring[999] = 999_999_999.999999
  ring[1000] = 0.000001
  expect margin([ring], "-1999999999.999999")
    == ["-1999999999.999999 ▲ 999999949 F1000 HIDDEN F1000 ▼ 49.999999 F1001 HIDDEN F1001"]

  ring[..999].fill(500)
  expect margin([ring])
    == ["7.5 ▲ 999999949 F1000 HIDDEN F1000 +999 ▼ 49.999999 F1001 HIDDEN F1001"]
  ring[..1000].fill(1)
  expect margin([ring]) == ["7.5 ▼ 49.999999 F1001 HIDDEN F1001 +1000"]
}

test "a row with missing readings names the first such feeler, and counts the others" {
  expect margin([[50, none, 50], [50, 50, 50], [none, 53, none], [none, none, none]])
    == ["7.5 NO DATA F2", "", "7.5 ▲ 3 F2 HIDDEN F2 NO DATA F1 +1", "7.5 NO DATA F1 +2"]
}

test "a NO DATA mark leaves out the ignored feelers, and the others keep their numbers" {
  expect margin([[none, 50, none, 53], [none, none, none, 50], [none, none, none, none]], ignored: [
    0, 2,
  ]) == ["7.5 ▲ 3 F4 HIDDEN F4", "7.5 NO DATA F2", "7.5 NO DATA F2 +1"]
}

test "the longest NO DATA mark fits beside the longest dent mark" {
  var band = Band(1001, 50), ring = List.filled(1001, some(Radius(1)))
  ring[1000] = 0.000001
  band.add(ring)
  ring[1..].fill(none)
  band.add(ring)
  var page = Page(Projection { feelers: 1001, limit: 2, relief: 20 }, allows_missing_marks: true)
  page.add(band, 0, "7.5", Set())
  left = Layout(page.projection).margin_left
  expect read_text(page.canvas, left, page.canvas.width, layout.text_top(0))
    == "7.5 ▼ 49.999999 F1001 HIDDEN F1001 +1000 NO DATA F2 +999"
}

// How many feelers a row's mark says are hidden: the one that it names, and any after a plus sign.
fn said_to_be_hidden(page: Page, row: Row, damage: Damage) -> Int {
  places = Layout(page.projection)
  left = places.mark_left(damage)
  mark = read_text(page.canvas, left, left + places.mark_width, layout.text_top(row))
  tag = mark.cut_text("HIDDEN F").1 else return 0
  others = tag.cut('+').1 else return 1
  1 + (others.to_int() else panic("a count follows the plus sign"))
}

type Departure = Int where -10 <= it <= 10

// Each profile has two rings of four feelers.
type Profiles = List<[[Departure?; 4]; 2]> where it.size <= 8

test "every damaged feeler is either seen in the plot or owned up to in the margin" (
  profiles: Profiles,
) {
  var page = Page(Projection { feelers: 4, limit: 2, relief: 20 }, allows_missing_marks: true)
  for row, rings in profiles {
    var band = Band(4, 50)
    for ring in rings {
      band.add(ring.map(reading => reading.map(departure => Radius(50 + departure))))
    }

    before = page.canvas
    page.add(band, row, "7.5", Set())
    for (damage, sign, ink) in [(Damage.pit, 1, Ink.red), (Damage.dent, -1, Ink.blue)] {
      var unseen = 0
      for feeler in 0..4 {
        departures = rings.filter_map(ring => ring[feeler])
        amount = departures.map(departure => sign * departure).max() else continue
        (x, y) = (frame.left + 240 * feeler, layout.baseline(row) - 10 * sign * amount)
        is_inked = before.get(x, y) == Ink.paper.code and page.canvas.get(x, y) == ink.code
        has_slope = [1, 3].any(turn => rings.any(ring => ring[(feeler + turn) % 4] is not none))
        if amount > 2 and not (is_inked and has_slope) { unseen += 1 }
      }

      expect said_to_be_hidden(page, row, damage) == unseen
    }
  }
}

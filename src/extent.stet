// Which depths are on a page, and which row stands for each.
import ./layout { Row, rows_per_page }
import ./length { Bounded, Reading }
import ./rings { Direction }
import ./settings { Settings }

// The part of the log that's on a page. Its depths are those of its first and last rings.
pub data Extent {
  page_number: Int,
  first_depth: Bounded,
  last_depth: Bounded,
  direction: Direction = :down,
  is_last: Bool = false,
}

// The band that a row of this page stands for. The depth axis is labeled by this.
pub fn Extent.band_on(self, row: Row, settings: Settings) -> Int {
  settings.band_at(@first_depth) + row * @direction.sign
}

// Whether the log can go on to this depth without turning back.
pub spec fn Extent.can_reach(self, depth: Bounded) -> Bool {
  match @direction {
    :down => depth >= @last_depth or @first_depth == @last_depth
    :up => depth <= @last_depth
  }
}

// The row that stands for a depth, which may be beyond the page.
pub spec fn Extent.row_of(self, depth: Bounded, settings: Settings) -> Int {
  claim every row: Row {
    (row == result) == (@band_on(row, settings) == settings.band_at(depth))
  }

  steps = settings.band_at(depth) - settings.band_at(@first_depth)
  if @direction is :down { steps } else { -steps }
}

pub data Ring { depth: Bounded, radii: List<Reading> }

// The radii of the rings whose depths belong on a row.
pub spec fn Extent.rings_on(self, row: Int, rings: [Ring], settings: Settings) -> [List<Reading>] {
  opaque

  claim result.is_empty() == every ring in rings { @row_of(ring.depth, settings) != row }

  rings.filter(ring => @row_of(ring.depth, settings) == row).map(ring => ring.radii)
}

pub proof fn one_more_ring(
  before: Extent,
  after: Extent,
  rings: [Ring],
  ring: Ring,
  settings: Settings,
) {
  require every earlier in rings {
    before.row_of(earlier.depth, settings) == after.row_of(earlier.depth, settings)
  }

  claim every row in 0..rows_per_page {
    gained = if row == after.row_of(ring.depth, settings) { [ring.radii] } else { [] }
    after.rings_on(row, rings + [ring], settings) == before.rings_on(row, rings, settings) + gained
  } by {
    prove after.rings_on(row, rings, settings) == before.rings_on(row, rings, settings) by {
      prove rings.filter(each => after.row_of(each.depth, settings) == row)
        == rings.filter(each => before.row_of(each.depth, settings) == row)
    }

    prove (rings + [ring]).filter(each => after.row_of(each.depth, settings) == row)
      == rings.filter(each => after.row_of(each.depth, settings) == row)
        + (if row == after.row_of(ring.depth, settings) { [ring] } else { [] })
  }
}

// How many rows have none of the rings, from the page's first depth to its last.
pub spec fn Extent.count_empty_rows(self, rings: [Ring], settings: Settings) -> Int {
  opaque

  range_list(0, @row_of(@last_depth, settings) + 1)
    .count(row => every ring in rings { @row_of(ring.depth, settings) != row })
}

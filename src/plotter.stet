// Turns a stream of rings into pages. It holds one band and one page, however long the log is.
//
// Band n has the depths from n steps up to n + 1 steps. A page starts with the first band that
// didn't fit on the one before. A band with no rings leaves its row empty, so depths stay to scale.
import ./band { Band }
import ./layout { Row, rows_per_page }
import ./length { Bounded, Positive, Reading }
import ./marks
import ./page { Page }
import ./profile { Projection, Relief }
import ./rings { Direction }

pub data Settings {
  title: Text,
  normal: Positive,
  limit: Positive,
  step: Positive,
  relief: Relief,
  allows_dropouts: Bool = false,  // whether the pages have room for NO DATA marks
  ignored: Set<Size> = Set(),     // feelers that the heading names, and those marks leave out
}

pub fn Settings.band_at(self, depth: Bounded) -> Int {
  claim result * @step.units <= depth.units < (result + 1) * @step.units

  depth.units.floor_div(@step.units)
}

pub fn Settings.depth_label(self, band: Int) -> Text { length.format_like(@step * band, @step) }

pub spec fn Settings.is_sound(self, radii: [Reading]) -> Bool {
  marks.is_sound(radii, @normal, @limit, @ignored)
}

// The part of the log that's on a page. Its depths are those of its first and last rings.
pub data Extent {
  page_number: Int,
  first_depth: Bounded,
  last_depth: Bounded,
  direction: Direction = :down,
  is_last: Bool = false,
}

// The band that a row of this page stands for. The depth axis is labeled by this.
pub fn Extent.band_on(self, row: Row, settings: Settings) -> Int {
  settings.band_at(@first_depth) + row * @direction.sign
}

// Whether the log can go on to this depth without turning back.
pub spec fn Extent.can_reach(self, depth: Bounded) -> Bool {
  match @direction {
    :down => depth >= @last_depth or @first_depth == @last_depth
    :up => depth <= @last_depth
  }
}

// The row that stands for a depth, which may be beyond the page.
pub spec fn Extent.row_of(self, depth: Bounded, settings: Settings) -> Int {
  claim every row: Row {
    (row == result) == (@band_on(row, settings) == settings.band_at(depth))
  }

  steps = settings.band_at(depth) - settings.band_at(@first_depth)
  if @direction is :down { steps } else { -steps }
}

pub data Ring { depth: Bounded, radii: List<Reading> }

// The radii of the rings whose depths belong on a row.
pub spec fn Extent.rings_on(self, row: Int, rings: [Ring], settings: Settings) -> [List<Reading>] {
  opaque

  claim result.is_empty() == every ring in rings { @row_of(ring.depth, settings) != row }

  rings.filter(ring => @row_of(ring.depth, settings) == row).map(ring => ring.radii)
}

proof fn one_more_ring(
  before: Extent,
  after: Extent,
  rings: [Ring],
  ring: Ring,
  settings: Settings,
) {
  require every earlier in rings {
    before.row_of(earlier.depth, settings) == after.row_of(earlier.depth, settings)
  }

  claim every row in 0..rows_per_page {
    gained = if row == after.row_of(ring.depth, settings) { [ring.radii] } else { [] }
    after.rings_on(row, rings + [ring], settings) == before.rings_on(row, rings, settings) + gained
  } by {
    prove after.rings_on(row, rings, settings) == before.rings_on(row, rings, settings) by {
      prove rings.filter(each => after.row_of(each.depth, settings) == row)
        == rings.filter(each => before.row_of(each.depth, settings) == row)
    }

    prove (rings + [ring]).filter(each => after.row_of(each.depth, settings) == row)
      == rings.filter(each => after.row_of(each.depth, settings) == row)
        + (if row == after.row_of(ring.depth, settings) { [ring] } else { [] })
  }
}

// Whether each of the rings is drawn on the row for its depth, and nothing else is.
pub spec fn is_plotted(rings: [Ring], page: Page, extent: Extent, settings: Settings) -> Bool {
  (every ring in rings { 0 <= extent.row_of(ring.depth, settings) < rows_per_page })
    and every row, drawn in page.rows { drawn == extent.rings_on(row, rings, settings) }
}

// How many rows have none of the rings, from the page's first depth to its last.
spec fn Extent.empty_rows(self, rings: [Ring], settings: Settings) -> Int {
  opaque

  range_list(0, @row_of(@last_depth, settings) + 1)
    .count(row => every ring in rings { @row_of(ring.depth, settings) != row })
}

proof fn empty_rows_agree(rings: [Ring], page: Page, extent: Extent, settings: Settings) {
  spec last_row = extent.row_of(extent.last_depth, settings)

  require is_plotted(rings, page, extent, settings)
  require not rings.is_empty() and rings[rings.size - 1].depth == extent.last_depth
  require every ring in rings { extent.row_of(ring.depth, settings) <= last_row }

  claim page.empty_row_count == extent.empty_rows(rings, settings)

  prove not page.rows[last_row].is_empty()
  prove page.next_row == last_row + 1
  prove every row in 0..last_row + 1 {
    page.rows[row].is_empty() == every ring in rings { extent.row_of(ring.depth, settings) != row }
  }

  prove page.empty_row_count == range_list(0, last_row + 1).count(row => page.rows[row].is_empty())
}

pub type Plotter {
  pub readonly settings: Settings,
  pub readonly extent: Extent,
  band: Band,
  page: Page,
  pub readonly rings: ProofOnly<List<Ring>>,  // all that have been added since the page began
}
  claim @band.normal == @settings.normal and @page.projection.limit == @settings.limit
  claim @band.feelers() == @page.projection.feelers
  claim not @rings.is_empty()
    and @rings[0].depth == @extent.first_depth
    and @rings[@rings.size - 1].depth == @extent.last_depth
  claim every ring in @rings {
    match @extent.direction {
      :down => @extent.first_depth <= ring.depth <= @extent.last_depth
      :up => @extent.first_depth >= ring.depth >= @extent.last_depth
    }
  }
  claim every ring in @rings {
    0
      <= @extent.row_of(ring.depth, @settings)
      <= @extent.row_of(@extent.last_depth, @settings)
      < rows_per_page
  }

  // Each ring is on the row for its depth, or else in the band that's waiting to be drawn there.
  claim every row, drawn in @page.rows {
    is_waiting = row == @extent.row_of(@extent.last_depth, @settings) and not @band.rings.is_empty()
    if is_waiting {
      drawn.is_empty() and @band.rings == @extent.rings_on(row, @rings, @settings)
    } else {
      drawn == @extent.rings_on(row, @rings, @settings)
    }
  }

  // Any damage or dropout has a mark, or is in the band that's waiting. There are no other marks.
  claim (every ring in @rings { @settings.is_sound(ring.radii) })
    == (@page.is_unmarked() and every radii in @band.rings { @settings.is_sound(radii) })

// This is false once `add` has failed, since the band for the last depth has then been drawn.
pub spec fn Plotter.is_open(self) -> Bool { not @band.rings.is_empty() }

// Starts with the log's first ring.
pub fn Plotter.new(settings: Settings, depth: Bounded, ring: [Reading]) -> Plotter {
  claim result.rings == [Ring { depth, radii: ring }] and result.settings == settings
  claim result.is_open() and result.extent.direction is :down

  var band = Band(ring.size, settings.normal)
  band.add(ring)
  Plotter {
    settings,
    extent: Extent { page_number: 1, first_depth: depth, last_depth: depth },
    band,
    page: Page(
      Projection { feelers: ring.size, limit: settings.limit, relief: settings.relief },
      settings.allows_dropouts,
    ),
    rings: proof_only([Ring { depth, radii: copy ring }]),
  }
}

// Depths have to run one way. If this ring starts a new page, the full one is passed to `emit`.
pub fn Plotter.add<E>(edit self, depth: Bounded, ring: [Reading], emit: fn(Page, Extent) fails E) {
  proved require @is_open() and @extent.can_reach(depth)
  claim @settings == old @settings and (fails or @is_open())
  claim @extent.direction
    == if depth < old @extent.last_depth { :up } else { old @extent.direction }

  // The ring joins the page, or else starts the next. Rings only leave on a page that's emitted.
  claim if succeeds {
    kept = if Plotter.emit_page returned _ { [] } else { old @rings }
    @rings == kept + [Ring { depth, radii: ring }]
  }

  claim before Plotter.emit_page(full, _) {
    is_plotted(old @rings, full.page, full.extent, old @settings)
  }

  // A page leaves unmarked exactly when none of its rings has damage or a dropout.
  claim before Plotter.emit_page(full, _) {
    full.page.is_unmarked() == every each in old @rings { (old @settings).is_sound(each.radii) }
  }

  // It leaves with a count of all the rows between its depths where nothing was measured.
  claim before Plotter.emit_page(full, _) {
    full.page.empty_row_count == full.extent.empty_rows(old @rings, old @settings)
  }

  if depth < @extent.last_depth { @turn_up() }
  if @settings.band_at(depth) != @settings.band_at(@extent.last_depth) {
    @draw_band()
    if @row_at(depth) is none {
      proof empty_rows_agree(@rings, @page, @extent, @settings)
      @emit_page(emit)
      @page.clear()
      @extent.page_number += 1
      @extent.first_depth = depth
      @rings = proof_only([])
    }
  }

  // The band now stands for this ring's row, on this page or a new one.
  prove every row, drawn in @page.rows {
    if row == @extent.row_of(depth, @settings) {
      drawn.is_empty() and @band.rings == @extent.rings_on(row, @rings, @settings)
    } else {
      drawn == @extent.rings_on(row, @rings, @settings)
    }
  }

  spec before = @extent
  @band.add(ring)
  @extent.last_depth = depth
  proof one_more_ring(before, @extent, @rings, Ring { depth, radii: ring }, @settings)
  @rings = proof_only(@rings + [Ring { depth, radii: copy ring }])
}

pub fn Plotter.finish<E>(take self, emit: fn(Page, Extent) fails E) {
  proved require @is_open()
  claim if succeeds { Plotter.emit_page returned _ }
  claim before Plotter.emit_page(full, _) {
    is_plotted(old @rings, full.page, full.extent, old @settings)
  }

  @draw_band()
  @extent.is_last = true
  @emit_page(emit)
}

fn Plotter.turn_up(edit self) {
  proved require @extent.direction is :up or @extent.first_depth == @extent.last_depth
  claim identical(self, Plotter { ..old self, extent: Extent { ..old @extent, direction: :up } })

  @extent.direction = :up
}

fn Plotter.emit_page<E>(edit self, emit: fn(Page, Extent) fails E) {
  @page.label(@settings, @extent)
  emit(@page, @extent)
}

// Returns none for a depth that's beyond this page.
fn Plotter.row_at(self, depth: Bounded) -> Row? {
  Row.of((@settings.band_at(depth) - @settings.band_at(@extent.first_depth)).abs())
}

fn Plotter.draw_band(edit self) {
  proved require @is_open()
  claim not @is_open() and @rings == old @rings and @extent == old @extent

  // The depth beside a mark is the one that the axis gives for that row.
  claim before Page.add(_, _, on, depth, _) {
    depth == (old @settings).depth_label((old @extent).band_on(on, old @settings))
  }

  // The only feelers that a NO DATA mark leaves out are those that the heading is given.
  claim before Page.add(_, _, _, _, ignored) { ignored == (old @settings).ignored }

  row = @row_at(@extent.last_depth) else panic("a page's last ring is on that page")
  @page.add(
    @band,
    row,
    @settings.depth_label(@settings.band_at(@extent.last_depth)),
    @settings.ignored,
  )
  @band = Band(@band.feelers(), @settings.normal)
}

// Turns a stream of rings into pages. It holds one band and one page, however long the log is.
//
// Band n has the depths from n steps up to n + 1 steps. A page starts with the first band that
// didn't fit on the one before. A band with no rings leaves its row empty, so depths stay to scale.
import ./band { Band }
import ./extent { Extent, Ring, one_more_ring }
import ./layout { Row, rows_per_page }
import ./length { Bounded, Reading }
import ./page { Page }
import ./profile { Projection }
import ./settings { Settings }

// Whether each of the rings is drawn on the row for its depth, and nothing else is.
pub spec fn is_plotted(rings: [Ring], page: Page, extent: Extent, settings: Settings) -> Bool {
  (every ring in rings { 0 <= extent.row_of(ring.depth, settings) < rows_per_page })
    and every row, drawn in page.rows { drawn == extent.rings_on(row, rings, settings) }
}

proof fn empty_rows_agree(rings: [Ring], page: Page, extent: Extent, settings: Settings) {
  spec last_row = extent.row_of(extent.last_depth, settings)

  require is_plotted(rings, page, extent, settings)
  require not rings.is_empty() and rings[rings.size - 1].depth == extent.last_depth
  require every ring in rings { extent.row_of(ring.depth, settings) <= last_row }

  claim page.tally.empty_row_count == extent.count_empty_rows(rings, settings)

  prove not page.rows[last_row].is_empty()
  prove page.tally.next_row == last_row + 1
  prove every row in 0..last_row + 1 {
    page.rows[row].is_empty() == every ring in rings { extent.row_of(ring.depth, settings) != row }
  }

  prove page.tally.empty_row_count
    == range_list(0, last_row + 1).count(row => page.rows[row].is_empty())
}

pub type Plotter {
  pub readonly settings: Settings,
  pub readonly extent: Extent,
  band: Band,
  page: Page,
  pub readonly rings: ProofOnly<List<Ring>>,  // all that have been added since the page began
}
  claim @band.normal == @settings.normal and @page.projection.limit == @settings.limit
  claim @band.feelers() == @page.projection.feelers
  claim not @rings.is_empty()
    and @rings[0].depth == @extent.first_depth
    and @rings[@rings.size - 1].depth == @extent.last_depth
  claim every ring in @rings {
    match @extent.direction {
      :down => @extent.first_depth <= ring.depth <= @extent.last_depth
      :up => @extent.first_depth >= ring.depth >= @extent.last_depth
    }
  }
  claim every ring in @rings {
    0
      <= @extent.row_of(ring.depth, @settings)
      <= @extent.row_of(@extent.last_depth, @settings)
      < rows_per_page
  }

  // Each ring is on the row for its depth, or else in the band that's waiting to be drawn there.
  claim every row, drawn in @page.rows {
    is_waiting = row == @extent.row_of(@extent.last_depth, @settings) and not @band.rings.is_empty()
    if is_waiting {
      drawn.is_empty() and @band.rings == @extent.rings_on(row, @rings, @settings)
    } else {
      drawn == @extent.rings_on(row, @rings, @settings)
    }
  }

  // Each ring that isn't sound has a mark, or is in the band that's waiting. There are no other
  // marks.
  claim (every ring in @rings { @settings.is_sound(ring.radii) })
    == (@page.tally.is_unmarked() and every radii in @band.rings { @settings.is_sound(radii) })

// This is false once `add` has failed, since the band for the last depth has then been drawn.
pub spec fn Plotter.is_open(self) -> Bool { not @band.rings.is_empty() }

// Starts with the log's first ring.
pub fn Plotter.new(settings: Settings, depth: Bounded, ring: [Reading]) -> Plotter {
  claim result.rings == [Ring { depth, radii: ring }] and result.settings == settings
  claim result.is_open() and result.extent.direction is :down

  var band = Band(ring.size, settings.normal)
  band.add(ring)
  Plotter {
    settings,
    extent: Extent { page_number: 1, first_depth: depth, last_depth: depth },
    band,
    page: Page(
      Projection { feelers: ring.size, limit: settings.limit, relief: settings.relief },
      settings.allows_missing_marks(),
    ),
    rings: proof_only([Ring { depth, radii: copy ring }]),
  }
}

// Depths have to run one way. If this ring starts a new page, the full one is passed to `emit`.
pub fn Plotter.add<E>(edit self, depth: Bounded, ring: [Reading], emit: fn(Page, Extent) fails E) {
  proved require @is_open() and @extent.can_reach(depth)
  claim @settings == old @settings and (fails or @is_open())
  claim @extent.direction
    == if depth < old @extent.last_depth { :up } else { old @extent.direction }

  // The ring joins the page, or else starts the next. Rings only leave on a page that's emitted.
  claim if succeeds {
    kept = if Plotter.emit_page returned _ { [] } else { old @rings }
    @rings == kept + [Ring { depth, radii: ring }]
  }

  claim before Plotter.emit_page(full, _) {
    is_plotted(old @rings, full.page, full.extent, old @settings)
  }

  // A page leaves unmarked exactly when all of its rings are sound.
  claim before Plotter.emit_page(full, _) {
    full.page.tally.is_unmarked()
      == every each in old @rings { (old @settings).is_sound(each.radii) }
  }

  // It leaves with a count of all the rows between its depths where nothing was measured.
  claim before Plotter.emit_page(full, _) {
    full.page.tally.empty_row_count == full.extent.count_empty_rows(old @rings, old @settings)
  }

  if depth < @extent.last_depth { @turn_up() }
  if @settings.band_at(depth) != @settings.band_at(@extent.last_depth) {
    @draw_band()
    if @row_at(depth) is none {
      proof empty_rows_agree(@rings, @page, @extent, @settings)
      @emit_page(emit)
      @page.clear()
      @extent.page_number += 1
      @extent.first_depth = depth
      @rings = proof_only([])
    }
  }

  // The band now stands for this ring's row, on this page or a new one.
  prove every row, drawn in @page.rows {
    if row == @extent.row_of(depth, @settings) {
      drawn.is_empty() and @band.rings == @extent.rings_on(row, @rings, @settings)
    } else {
      drawn == @extent.rings_on(row, @rings, @settings)
    }
  }

  spec before = @extent
  @band.add(ring)
  @extent.last_depth = depth
  proof one_more_ring(before, @extent, @rings, Ring { depth, radii: ring }, @settings)
  @rings = proof_only(@rings + [Ring { depth, radii: copy ring }])
}

pub fn Plotter.finish<E>(take self, emit: fn(Page, Extent) fails E) {
  proved require @is_open()
  claim if succeeds { Plotter.emit_page returned _ }
  claim before Plotter.emit_page(full, _) {
    is_plotted(old @rings, full.page, full.extent, old @settings)
  }

  @draw_band()
  @extent.is_last = true
  @emit_page(emit)
}

fn Plotter.turn_up(edit self) {
  proved require @extent.direction is :up or @extent.first_depth == @extent.last_depth
  claim identical(self, Plotter { ..old self, extent: Extent { ..old @extent, direction: :up } })

  @extent.direction = :up
}

fn Plotter.emit_page<E>(edit self, emit: fn(Page, Extent) fails E) {
  @page.label(@settings, @extent)
  emit(@page, @extent)
}

// Returns none for a depth that's beyond this page.
fn Plotter.row_at(self, depth: Bounded) -> Row? {
  Row.of((@settings.band_at(depth) - @settings.band_at(@extent.first_depth)).abs())
}

fn Plotter.draw_band(edit self) {
  proved require @is_open()
  claim not @is_open() and @rings == old @rings and @extent == old @extent

  // The depth beside a mark is the one that the axis gives for that row.
  claim before Page.add(_, _, on, depth, _) {
    depth == (old @settings).depth_label((old @extent).band_on(on, old @settings))
  }

  // The only feelers that a NO DATA mark leaves out are those that the heading is given.
  claim before Page.add(_, _, _, _, ignored) { ignored == (old @settings).missing.ignored }

  row = @row_at(@extent.last_depth) else panic("a page's last ring is on that page")
  @page.add(
    @band,
    row,
    @settings.depth_label(@settings.band_at(@extent.last_depth)),
    @settings.missing.ignored,
  )
  @band = Band(@band.feelers(), @settings.normal)
}

// Turns a stream of rings into pages. It holds one band and one page, however long the log is.
//
// Band n has the depths from n steps up to n + 1 steps. A page starts with the first band that
// didn't fit on the one before. A band with no rings leaves its row empty, so depths stay to scale.
import ./band { Band }
import ./layout { Row }
import ./length { Bounded, Positive, Radius }
import ./page { Page }
import ./profile { Projection, Relief }
import ./rings { Direction }

pub data Settings { title: Text, normal: Positive, limit: Positive, step: Positive, relief: Relief }

pub fn Settings.band_at(self, depth: Bounded) -> Int { depth.units.floor_div(@step.units) }

pub fn Settings.depth_label(self, band: Int) -> Text { length.format_like(@step * band, @step) }

// The part of the log that's on a page. Its depths are those of its first and last rings.
pub data Extent {
  page_number: Int,
  first_depth: Bounded,
  last_depth: Bounded,
  direction: Direction = :down,
  is_last: Bool = false,
}

pub type Plotter { settings: Settings, extent: Extent, band: Band, page: Page }

// Starts with the log's first ring.
pub fn Plotter.new(settings: Settings, depth: Bounded, ring: [Radius]) -> Plotter {
  var band = Band(ring.size, settings.normal)
  band.add(ring)
  Plotter {
    settings,
    extent: Extent { page_number: 1, first_depth: depth, last_depth: depth },
    band,
    page: Page(Projection { feelers: ring.size, limit: settings.limit, relief: settings.relief }),
  }
}

// Depths have to run one way. If this ring starts a new page, the full one is passed to `emit`.
pub fn Plotter.add<E>(edit self, depth: Bounded, ring: [Radius], emit: fn(Page, Extent) fails E) {
  if depth < @extent.last_depth { @extent.direction = :up }
  if @settings.band_at(depth) != @settings.band_at(@extent.last_depth) {
    @draw_band()
    if @row_at(depth) is none {
      @page.label(@settings, @extent)
      emit(@page, @extent)
      @page.clear()
      @extent.page_number += 1
      @extent.first_depth = depth
    }
  }

  @band.add(ring)
  @extent.last_depth = depth
}

pub fn Plotter.finish<E>(take self, emit: fn(Page, Extent) fails E) {
  @draw_band()
  @extent.is_last = true
  @page.label(@settings, @extent)
  emit(@page, @extent)
}

// Returns none for a depth that's beyond this page.
fn Plotter.row_at(self, depth: Bounded) -> Row? {
  Row.of((@settings.band_at(depth) - @settings.band_at(@extent.first_depth)).abs())
}

fn Plotter.draw_band(edit self) {
  row = @row_at(@extent.last_depth) else panic("a page's last ring is on that page")
  @page.add(@band, row, @settings.depth_label(@settings.band_at(@extent.last_depth)))
  @band = Band(@band.feelers(), @settings.normal)
}

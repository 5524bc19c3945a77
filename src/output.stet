// Decides whether each finished page is saved or skipped, and lists it.
import io
import ./extent { Extent }
import ./folder { page_name, save_picture }
import ./listing
import ./page { Page }

// Where the pages go, and which of them. The plotter isn't told, so it draws them the same either
// way.
pub data Output { folder: Path, damage_only: Bool }

// The result has to be kept until the last page has been saved.
pub fn Output.prepare(self) -> io.Lock? {
  // Of two runs that save every page, one fails at the first. Two that skip some may share no name.
  folder.prepare(@folder, needs_lock: @damage_only)
}

pub fn save_or_skip(output: Output, page: Page, extent: Extent) {
  // A page is saved exactly when all were asked for, or it's the last, or it has a mark.
  spec is_wanted = not output.damage_only
    or extent.is_last
    or page.tally.mark_count != 0
    or page.tally.missing_mark_count != 0
  claim if succeeds and is_wanted { save_picture(picture: page.canvas) returned _ }
  claim if not is_wanted { save_picture never called }

  // Saved or not, it gets one line of the listing.
  claim io.write_stdout.calls.size <= 1
  claim if succeeds { io.write_stdout returned _ }

  if output.damage_only and page.tally.is_unmarked() and not extent.is_last {
    io.write_stdout(listing.skipped_line(page.tally, extent))
  } else {
    save_page(output.folder, page, extent)
  }
}

pub fn save_page(folder: Path, page: Page, extent: Extent) {
  claim if succeeds { save_picture(picture: page.canvas) returned _ }

  name = page_name(extent.page_number)
  save_picture(folder, name, page.canvas)
  io.write_stdout(listing.saved_line(name, page.tally, extent))
}

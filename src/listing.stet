// Words the listing, which has one line for each page.
import ./extent { Extent }
import ./length
import ./tally { Tally }

pub fn saved_line(name: Str, tally: Tally, extent: Extent) -> Text {
  marks = tally.mark_count.with_noun("mark", "marks")
  rows = tally.missing_mark_count
  missing = if rows > 0 { ", {rows} incomplete" } else { "" }
  line(name, extent, "{marks}, {tally.hidden_count} hidden{missing}")
}

pub fn skipped_line(tally: Tally, extent: Extent) -> Text {
  rows = tally.empty_row_count
  empty = if rows > 0 { ", {rows.with_noun("empty row", "empty rows")}" } else { "" }
  line("skipped", extent, "no damage{empty}")
}

fn line(start: Str, extent: Extent, findings: Str) -> Text {
  (first, last) = (length.format(extent.first_depth), length.format(extent.last_depth))
  "{start}: depth {first} to {last}, {findings}\n"
}

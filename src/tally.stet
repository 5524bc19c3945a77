// Counts what's on a page, for the listing and for the choice of pages to skip.
import ./layout { Row }
import ./marks { Mark }

pub type Tally {
  pub readonly mark_count: Int = 0,          // how many pit and dent marks there are
  pub readonly hidden_count: Int = 0,        // how many of those say that damage is hidden
  pub readonly missing_mark_count: Int = 0,  // how many rows say NO DATA
  pub readonly empty_row_count: Int = 0,     // how many rows in front of the last profile have none
  pub readonly next_row: Int = 0,            // the one just behind the last profile
}
  claim @mark_count >= 0 and @missing_mark_count >= 0

pub fn Tally.new() -> Tally { Tally {} }

// A NO DATA mark counts too, since pipe that wasn't measured mustn't pass for sound.
pub fn Tally.is_unmarked(self) -> Bool { @mark_count == 0 and @missing_mark_count == 0 }

pub fn Tally.add_mark(edit self, mark: Mark) {
  claim @mark_count == old @mark_count + 1 and @missing_mark_count == old @missing_mark_count

  @mark_count += 1
  if mark.hidden is not none { @hidden_count += 1 }
}

pub fn Tally.add_missing_mark(edit self) {
  claim @missing_mark_count == old @missing_mark_count + 1 and @mark_count == old @mark_count

  @missing_mark_count += 1
}

// Profiles have to be added from front to back.
pub fn Tally.add_profile(edit self, row: Row) {
  @empty_row_count += row - @next_row
  @next_row = row + 1
}

// How the user has asked for a log to be plotted.
import ./length { Bounded, Positive, Reading }
import ./marks
import ./profile { Relief }

pub data Settings {
  title: Text,
  normal: Positive,
  limit: Positive,
  step: Positive,
  relief: Relief,
  allows_dropouts: Bool = false,  // whether the pages have room for NO DATA marks
  ignored: Set<Size> = Set(),     // feelers that the heading names, and those marks leave out
}

pub fn Settings.band_at(self, depth: Bounded) -> Int {
  claim result * @step.units <= depth.units < (result + 1) * @step.units

  depth.units.floor_div(@step.units)
}

pub fn Settings.depth_label(self, band: Int) -> Text { length.format_like(@step * band, @step) }

pub spec fn Settings.is_sound(self, radii: [Reading]) -> Bool {
  marks.is_sound(radii, @normal, @limit, @ignored)
}

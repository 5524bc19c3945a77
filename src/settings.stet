// How the user has asked for a log to be plotted.
import ./length { Bounded, Positive, Reading }
import ./marks
import ./missing { Missing }
import ./profile { Relief }

pub data Settings {
  title: Text,
  normal: Positive,
  limit: Positive,
  step: Positive,
  relief: Relief,
  missing: Missing = Missing {},
  las_prefix: Text? = none,  // how a LAS log's feelers are named, or none for a plain log
}

// Whether the pages need room for NO DATA marks. Any LAS log might have a NULL.
pub fn Settings.allows_missing_marks(self) -> Bool {
  @las_prefix is not none or @missing.allows_empty or not @missing.stand_ins.is_empty()
}

pub fn Settings.band_at(self, depth: Bounded) -> Int {
  claim result * @step.units <= depth.units < (result + 1) * @step.units

  depth.units.floor_div(@step.units)
}

pub fn Settings.depth_label(self, band: Int) -> Text { length.format_like(@step * band, @step) }

// Whether a ring has no damage, and no missing reading but an ignored feeler's.
pub spec fn Settings.is_sound(self, radii: [Reading]) -> Bool {
  marks.is_sound(radii, @normal, @limit, @missing.ignored)
}

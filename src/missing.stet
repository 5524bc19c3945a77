// Says which of a log's readings are missing.
import ./length { Bounded, Reading }

pub data Missing {
  stand_ins: List<Bounded> = [],  // from --missing, and from a LAS header's NULL once that's read
  allows_empty: Bool = false,
  ignored: Set<Size> = Set(),
}

pub fn Missing.is_empty(self) -> Bool {
  @stand_ins.is_empty() and not @allows_empty and @ignored.is_empty()
}

// Whether the readings leave out every ignored feeler and every stand-in.
pub spec fn Missing.is_left_out(self, radii: [Reading]) -> Bool {
  opaque

  every f in 0..radii.size {
    if radii[f] is some(radius) { not @ignored.has(f) and not @stand_ins.has(radius) }
  }
}

// Whether each reading that's missing has an option or a NULL to account for it.
pub spec fn Missing.accounts_for(self, radii: [Reading]) -> Bool {
  opaque

  @allows_empty
    or not @stand_ins.is_empty()
    or every f in 0..radii.size { radii[f] is not none or @ignored.has(f) }
}

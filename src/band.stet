// A band is the rings that share one profile. It keeps each feeler's extremes in both directions,
// so a pit is still known when a larger dent takes its place in the profile.
import ./length { Bounded, Length, Radius, Reading }

// A pit is wider than the normal radius, and a dent is narrower.
pub type Damage = pit | dent

// How far a radius is from the normal one.
pub type Amount = Bounded where it >= 0

pub spec fn amount_of(damage: Damage, radius: Length, normal: Length) -> Length {
  if damage is :pit { radius - normal } else { normal - radius }
}

pub type Band {
  pub readonly normal: Radius,
  widest: List<Radius>,
  narrowest: List<Radius>,
  has_reading: List<Bool>,
  has_missing: List<Bool>,
  pub readonly rings: ProofOnly<List<List<Reading>>> = proof_only([]),
}
  claim @narrowest.size == @widest.size
  claim @has_reading.size == @widest.size and @has_missing.size == @widest.size
  claim every f in 0..@widest.size { @narrowest[f] <= @normal <= @widest[f] }
  claim every ring in @rings {
    ring.size == @widest.size and every f in 0..ring.size {
      if ring[f] is some(radius) { @narrowest[f] <= radius <= @widest[f] }
    }
  }
  claim every f in 0..@widest.size {
    @widest[f] == @normal or any ring in @rings { ring[f] == @widest[f] }
  }
  claim every f in 0..@widest.size {
    @narrowest[f] == @normal or any ring in @rings { ring[f] == @narrowest[f] }
  }
  claim every f in 0..@widest.size {
    @has_reading[f] == any ring in @rings { ring[f] is not none }
  }
  claim every f in 0..@widest.size {
    @has_missing[f] == any ring in @rings { ring[f] is none }
  }

pub fn Band.new(feelers: Size, normal: Radius) -> Band {
  claim result.rings.is_empty() and result.feelers() == feelers and result.normal == normal

  Band {
    normal,
    widest: List.filled(feelers, normal),
    narrowest: List.filled(feelers, normal),
    has_reading: List.filled(feelers, false),
    has_missing: List.filled(feelers, false),
  }
}

pub fn Band.feelers(self) -> Size { @widest.size }

pub fn Band.add(edit self, ring: [Reading]) {
  require ring.size == @feelers()
  claim @rings == old @rings + [ring] and @normal == old @normal
  claim never allocates

  for feeler, reading in ring {
    if reading is some(radius) {
      @widest[feeler] = max(@widest[feeler], radius)
      @narrowest[feeler] = min(@narrowest[feeler], radius)
      @has_reading[feeler] = true
    } else {
      @has_missing[feeler] = true
    }
  }

  @rings = proof_only(@rings + [copy ring])
}

// Whether a feeler's reading is missing from even one ring.
pub fn Band.has_missing(self, feeler: Size) -> Bool {
  require feeler < @feelers()
  claim result == any ring in @rings { ring[feeler] is none }

  @has_missing[feeler]
}

// The largest pit or dent that a feeler met, or 0 if it met none.
pub fn Band.amount(self, damage: Damage, feeler: Size) -> Amount {
  require feeler < @feelers()
  claim every ring in @rings {
    if ring[feeler] is some(radius) { amount_of(damage, radius, @normal) <= result }
  }

  claim result == 0 or any ring in @rings {
    ring[feeler] is some(radius) and amount_of(damage, radius, @normal) == result
  }

  match damage {
    :pit => @widest[feeler] - @normal
    :dent => @normal - @narrowest[feeler]
  }
}

// The departure from the normal radius that the profile shows for a feeler, or none for a gap. A
// dent's is negative.
pub fn Band.departure(self, feeler: Size) -> Bounded? {
  require feeler < @feelers()
  claim (result is none) == every ring in @rings { ring[feeler] is none }

  // The one that's kept was really measured.
  claim if result is some(kept) {
    any ring in @rings { ring[feeler] is some(radius) and radius - @normal == kept }
  }

  // No reading departs further, and a pit is kept over an equal dent.
  claim every ring in @rings {
    if result is some(kept) and ring[feeler] is some(radius) {
      (radius - @normal).abs() <= kept.abs() and (radius - @normal != kept.abs() or kept >= 0)
    }
  }

  if not @has_reading[feeler] { return none }
  pit = @amount(:pit, feeler)
  dent = @amount(:dent, feeler)
  if pit >= dent { pit } else { -dent }
}

// Decides what a profile's margin says. A mark comes from the readings, so the view can't take it
// away. The view only decides whether the mark says that something is hidden.
import ./band { Amount, Band, Damage, amount_of }
import ./length { Bounded, Positive, Radius, Reading }

pub data Mark {
  feeler: Size,          // where the damage is worst, counting from 0
  amount: Amount,        // how bad it is there
  hidden: Size?,         // the worst feeler whose damage can't be seen
  hidden_feelers: Size,  // how many have such damage, including that one
}

pub fn damage_of(departure: Bounded, limit: Positive) -> Damage? {
  claim every kind: Damage { (result == kind) == (amount_of(kind, departure, 0) > limit) }

  if departure > limit { :pit } else if departure < -limit { :dent } else { none }
}

// Whether any of the band's readings from this feeler is past the limit.
pub spec fn is_damaged(band: Band, damage: Damage, feeler: Int, limit: Positive) -> Bool {
  require 0 <= feeler < band.feelers()

  any ring in band.rings {
    ring[feeler] is some(radius) and amount_of(damage, radius, band.normal) > limit
  }
}

// Whether the profile has this feeler's worst damage of this kind.
spec fn is_kept(band: Band, damage: Damage, feeler: Int) -> Bool {
  require 0 <= feeler < band.feelers()

  band.departure(feeler) is some(kept) and amount_of(damage, kept, 0) == band.amount(damage, feeler)
}

// Whether a feeler has damage that can't be seen. Either its point is out of view, as one between
// two gaps always is, or the profile keeps a departure the other way.
pub spec fn is_hidden(
  band: Band,
  damage: Damage,
  feeler: Int,
  limit: Positive,
  in_view: [Bool],
) -> Bool {
  require 0 <= feeler < band.feelers() and in_view.size == band.feelers()

  is_damaged(band, damage, feeler, limit)
    and not (in_view[feeler] and is_kept(band, damage, feeler))
}

// `in_view` says whether each feeler's point on the profile can be seen. It's false for one that's
// behind ground, off the plot or between two gaps.
pub fn mark_for(band: Band, damage: Damage, limit: Positive, in_view: [Bool]) -> Mark? {
  require in_view.size == band.feelers()

  // There's a mark exactly when a reading is past the limit, whatever is in view.
  claim (result is none) == every f in 0..band.feelers() { not is_damaged(band, damage, f, limit) }

  // It gives a real reading, and none is worse.
  claim if result is some(mark) {
    mark.feeler < band.feelers() and any ring in band.rings {
      ring[mark.feeler] is some(radius) and amount_of(damage, radius, band.normal) == mark.amount
    }
  }

  claim if result is some(mark) {
    every ring in band.rings {
      every f in 0..ring.size {
        if ring[f] is some(radius) { amount_of(damage, radius, band.normal) <= mark.amount }
      }
    }
  }

  // Of equal feelers, it names the first.
  claim if result is some(mark) {
    every f in 0..mark.feeler { band.amount(damage, f) < mark.amount }
  }

  // If it says that a feeler's damage is hidden, it is. That's the first of the worst that are.
  claim if result is some(mark) and mark.hidden is some(named) {
    named < band.feelers() and is_hidden(band, damage, named, limit, in_view)
  }

  claim if result is some(mark) and mark.hidden is some(named) {
    every f in 0..band.feelers() {
      if f != named and is_hidden(band, damage, f, limit, in_view) {
        band.amount(damage, f) < band.amount(damage, named)
          or (band.amount(damage, f) == band.amount(damage, named) and named < f)
      }
    }
  }

  // Every feeler whose damage is hidden is counted.
  claim if result is some(mark) {
    mark.hidden_feelers
      == range_list(0, band.feelers()).count(f => is_hidden(band, damage, f, limit, in_view))
  }

  // Unless it says otherwise, all of the damage is in the profile and can be seen.
  claim if result is some(mark) and mark.hidden is none {
    every f in 0..band.feelers() {
      if is_damaged(band, damage, f, limit) { in_view[f] and is_kept(band, damage, f) }
    }
  }

  amounts = List.filled_by(band.feelers(), f => band.amount(damage, f))
  feeler = try worst_past(limit, amounts)
  prove is_damaged(band, damage, feeler, limit)

  hidden_amounts = List.filled_by(band.feelers(), f => {
    is_seen = in_view[f] and band.departure(f) is some(kept) and damage_of(kept, limit) == damage
    if is_seen { Amount(0) } else { amounts[f] }
  })

  Mark {
    feeler,
    amount: amounts[feeler],
    hidden: worst_past(limit, hidden_amounts),
    hidden_feelers: hidden_amounts.count(amount => amount > limit),
  }
}

// Returns the position of the first of the largest amounts, if that's past the limit.
fn worst_past(limit: Positive, amounts: [Amount]) -> Size? {
  worst = try amounts.find_max_by(amount => amount)
  if amounts[worst] > limit { worst } else { none }
}

// Whether every feeler that isn't ignored has a reading, and no reading is past the limit.
pub spec fn is_sound(ring: [Reading], normal: Radius, limit: Positive, ignored: Set<Size>) -> Bool {
  opaque

  every f in 0..ring.size {
    if ring[f] is some(radius) { (radius - normal).abs() <= limit } else { ignored.has(f) }
  }
}

// The mark for a row's missing readings. Users see it as NO DATA on the page, and its row as
// "incomplete" in the listing.
pub data MissingMark {
  feeler: Size,   // the first that has a missing reading, counting from 0
  feelers: Size,  // how many do, including that one
}

// Whether a feeler that isn't ignored has a missing reading in any of the band's rings.
pub spec fn needs_missing_mark(band: Band, feeler: Int, ignored: Set<Size>) -> Bool {
  require 0 <= feeler < band.feelers()

  not ignored.has(feeler) and any ring in band.rings { ring[feeler] is none }
}

pub fn missing_mark_for(band: Band, ignored: Set<Size>) -> MissingMark? {
  claim (result is none)
    == every f in 0..band.feelers() { not needs_missing_mark(band, f, ignored) }
  claim if result is some(mark) {
    mark.feeler < band.feelers()
      and band.has_missing(mark.feeler)
      and (every f in 0..mark.feeler { not needs_missing_mark(band, f, ignored) })
      and mark.feelers
        == range_list(0, band.feelers()).count(f => needs_missing_mark(band, f, ignored))
  }

  due = List.filled_by(band.feelers(), f => band.has_missing(f) and not ignored.has(f))
  MissingMark { feeler: try due.find(true), feelers: due.count(is_due => is_due) }
}

// A band's rings are all sound exactly when no feeler calls for a mark of any kind.
pub proof fn sound_means_unmarked(band: Band, limit: Positive, ignored: Set<Size>) {
  claim (every ring in band.rings { is_sound(ring, band.normal, limit, ignored) })
    == every f in 0..band.feelers() {
      not is_damaged(band, :pit, f, limit)
        and not is_damaged(band, :dent, f, limit)
        and not needs_missing_mark(band, f, ignored)
    }
}

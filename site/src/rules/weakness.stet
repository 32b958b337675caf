// Picks out the place, the dial and the scale that most need practice.
import ./instrument { Instrument, Scale }
import ./logbook { Evidence }
import ./place { Place, Zone }
import ./tally { Tally }

pub data Weakness<T> { subject: T, tally: Tally }

// One lapse may be bad luck, and so may a few among many successes.
fn is_a_habit(tally: Tally) -> Bool { tally.lapses >= 2 and tally.lapses * 4 >= tally.chances() }

fn worst<T: Copy + Owned>(candidates: [Weakness<T>]) -> Weakness<T>? {
  candidates.filter(it => is_a_habit(it.tally)).max_by(it => it.tally.concern())
}

// A blind spot is named just when there is one. It has its own figures, and none is a greater
// concern.
spec fn is_the_worst<T: Copy + Owned>(
  found: Weakness<T>?,
  subjects: [T],
  tally_of: fn(T) -> Tally,
) -> Bool {
  match found {
    none => every subject in subjects { not is_a_blind_spot(tally_of(subject)) }
    some(weak) => weak.tally == tally_of(weak.subject)
      and is_a_blind_spot(weak.tally)
      and every subject in subjects {
        if is_a_blind_spot(tally_of(subject)) {
          tally_of(subject).concern() <= weak.tally.concern()
        }
      }
  }
}

// README.md's rule: at least two lapses, in at least a quarter of the chances.
spec fn is_a_blind_spot(tally: Tally) -> Bool {
  tally.lapses > 1 and tally.successes <= 3 * tally.lapses
}

pub fn weakest_place(evidence: Evidence) -> Weakness<Place>? {
  claim is_the_worst(result, Place.all, it => evidence.noticing_at(it))

  worst(Place.all.map(subject => Weakness { subject, tally: evidence.noticing_at(subject) }))
}

pub fn weakest_zone(evidence: Evidence) -> Weakness<Zone>? {
  claim is_the_worst(result, Zone.all, it => evidence.noticing_in(it))

  worst(Zone.all.map(subject => Weakness { subject, tally: evidence.noticing_in(subject) }))
}

pub fn weakest_instrument(evidence: Evidence) -> Weakness<Instrument>? {
  claim is_the_worst(result, Instrument.all, it => evidence.noticing_of(it))

  worst(Instrument.all.map(subject => Weakness { subject, tally: evidence.noticing_of(subject) }))
}

pub fn weakest_scale(evidence: Evidence) -> Weakness<Scale>? {
  claim is_the_worst(result, Scale.all, it => evidence.reading_on(it))

  worst(Scale.all.map(subject => Weakness { subject, tally: evidence.reading_on(subject) }))
}

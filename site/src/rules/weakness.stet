// Picks out the place, the dial and the scale that most need practice.
import ./instrument { Instrument, Scale }
import ./logbook { Evidence }
import ./place { Place, Zone }
import ./tally { Tally }

pub data Weakness<T> { subject: T, tally: Tally }

// One lapse may be bad luck, and so may a few among many successes.
fn is_a_habit(tally: Tally) -> Bool { tally.lapses >= 2 and tally.lapses * 4 >= tally.chances() }

fn worst<T: Copy + Owned>(candidates: [Weakness<T>]) -> Weakness<T>? {
  candidates.filter(it => is_a_habit(it.tally)).max_by(it => it.tally.concern())
}

// A blind spot is named just when there is one. It has its own figures, and none is a greater
// concern.
spec fn is_the_worst<T: Copy + Owned + Equal>(
  found: Weakness<T>?,
  subjects: [T],
  tally_of: fn(T) -> Tally,
) -> Bool {
  match found {
    none => every subject in subjects { not is_a_blind_spot(subject, subjects, tally_of) }
    some(weak) => weak.tally == tally_of(weak.subject)
      and is_a_blind_spot(weak.subject, subjects, tally_of)
      and every subject in subjects {
        if is_a_blind_spot(subject, subjects, tally_of) {
          tally_of(subject).concern() <= weak.tally.concern()
        }
      }
  }
}

// README.md's rule: at least three lapses, and a share of lapses that exceeds that of all the
// others, taken together, by a third or more. Their share is 0 if they've had no chances.
spec fn is_a_blind_spot<T: Copy + Owned + Equal>(
  subject: T,
  subjects: [T],
  tally_of: fn(T) -> Tally,
) -> Bool {
  (own, others) = (tally_of(subject), subjects.filter(it => it != subject))
  lapses = others.sum(it => tally_of(it).lapses)
  chances = lapses + others.sum(it => tally_of(it).successes)
  own.lapses >= 3
    and if chances == 0 {
      exceeds_by_a_third(own.lapses, own.lapses + own.successes, 0, 1)
    } else {
      exceeds_by_a_third(own.lapses, own.lapses + own.successes, lapses, chances)
    }
}

// Whether a/b - c/d >= 1/3.
spec fn exceeds_by_a_third(a: Int, b: Int, c: Int, d: Int) -> Bool { 3 * (a * d - c * b) >= b * d }

pub fn weakest_place(evidence: Evidence) -> Weakness<Place>? {
  claim is_the_worst(result, Place.all, it => evidence.noticing_at(it))

  worst(Place.all.map(subject => Weakness { subject, tally: evidence.noticing_at(subject) }))
}

pub fn weakest_zone(evidence: Evidence) -> Weakness<Zone>? {
  claim is_the_worst(result, Zone.all, it => evidence.noticing_in(it))

  worst(Zone.all.map(subject => Weakness { subject, tally: evidence.noticing_in(subject) }))
}

pub fn weakest_instrument(evidence: Evidence) -> Weakness<Instrument>? {
  claim is_the_worst(result, Instrument.all, it => evidence.noticing_of(it))

  worst(Instrument.all.map(subject => Weakness { subject, tally: evidence.noticing_of(subject) }))
}

pub fn weakest_scale(evidence: Evidence) -> Weakness<Scale>? {
  claim is_the_worst(result, Scale.all, it => evidence.reading_on(it))

  worst(Scale.all.map(subject => Weakness { subject, tally: evidence.reading_on(subject) }))
}

// However much someone misses, if it's the same everywhere they aren't sent to look in one place.
pub proof fn no_place_is_blamed_for_what_all_share(evidence: Evidence) {
  require every place: Place { evidence.noticing_at(place) == evidence.noticing_at(:a1) }
  claim weakest_place(evidence) is none
}

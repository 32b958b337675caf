// Picks out the place, the dial and the scale that most need practice.
import ./instrument { Instrument, Scale }
import ./logbook { Evidence }
import ./place { Place, Zone }
import ./tally { Tally }

pub data Weakness<T> { subject: T, tally: Tally }

// One lapse may be bad luck, and so may a few among many successes.
fn is_a_habit(tally: Tally) -> Bool { tally.lapses >= 2 and tally.lapses * 4 >= tally.chances() }

fn worst<T: Copy + Owned>(candidates: [Weakness<T>]) -> Weakness<T>? {
  candidates.filter(it => is_a_habit(it.tally)).max_by(it => it.tally.concern())
}

pub fn weakest_place(evidence: Evidence) -> Weakness<Place>? {
  worst(Place.all.map(subject => Weakness { subject, tally: evidence.noticing_at(subject) }))
}

pub fn weakest_zone(evidence: Evidence) -> Weakness<Zone>? {
  worst(Zone.all.map(subject => Weakness { subject, tally: evidence.noticing_in(subject) }))
}

pub fn weakest_instrument(evidence: Evidence) -> Weakness<Instrument>? {
  worst(Instrument.all.map(subject => Weakness { subject, tally: evidence.noticing_of(subject) }))
}

pub fn weakest_scale(evidence: Evidence) -> Weakness<Scale>? {
  worst(Scale.all.map(subject => Weakness { subject, tally: evidence.reading_on(subject) }))
}

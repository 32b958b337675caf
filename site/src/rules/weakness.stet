// Picks out the place, the dial and the scale that most need practice.
import ./instrument { Instrument, Scale, built_in }
import ./logbook { Evidence }
import ./place { Place, Zone }
import ./source { Source }
import ./tally { Tally }

pub data Weakness<T> { subject: T, tally: Tally }

// A lapse or two may be bad luck, and lapses that come as often elsewhere point nowhere. The shares
// are compared over a common denominator, so nothing is rounded.
fn stands_out(own: Tally, rest: Tally) -> Bool {
  claim result == meets_the_rule(own, rest.lapses, rest.successes)

  rest_chances = max(rest.chances(), 1)
  own.lapses >= 3
    and 3 * own.lapses * rest_chances >= (3 * rest.lapses + rest_chances) * own.chances()
}

fn all_but<T: Copy + Owned + Equal>(subject: T, candidates: [Weakness<T>]) -> Tally {
  others = candidates.filter(it => it.subject != subject)
  Tally {
    lapses: others.sum(it => it.tally.lapses),
    successes: others.sum(it => it.tally.successes),
  }
}

fn blind_spots<T: Copy + Owned + Equal>(candidates: [Weakness<T>]) -> List<Weakness<T>> {
  claim every it in result { candidates.has(it) and is_a_blind_spot(it, candidates) }
  claim every it in candidates {
    if is_a_blind_spot(it, candidates) { result.has(it) }
  }

  prove every it in candidates {
    if all_but(it.subject, candidates) returns rest {
      meets_the_rule(it.tally, rest.lapses, rest.successes) == is_a_blind_spot(it, candidates)
    }
  }

  candidates.filter(it => stands_out(it.tally, all_but(it.subject, candidates)))
}

fn worst<T: Copy + Owned + Equal>(candidates: [Weakness<T>]) -> Weakness<T>? {
  claim is_the_worst_of(result, candidates)

  blind_spots(candidates).max_by(it => it.tally.concern())
}

// A blind spot is named just when there is one. It has its own figures, and none is a greater
// concern.
spec fn is_the_worst<T: Copy + Owned + Equal>(
  found: Weakness<T>?,
  subjects: [T],
  tally_of: fn(T) -> Tally,
) -> Bool {
  is_the_worst_of(found, subjects.map(subject => Weakness { subject, tally: tally_of(subject) }))
}

spec fn is_the_worst_of<T: Copy + Owned + Equal>(found: Weakness<T>?, all: [Weakness<T>]) -> Bool {
  match found {
    none => every it in all { not is_a_blind_spot(it, all) }
    some(weak) => all.has(weak) and is_a_blind_spot(weak, all) and every it in all {
      if is_a_blind_spot(it, all) { it.tally.concern() <= weak.tally.concern() }
    }
  }
}

spec fn is_a_blind_spot<T: Copy + Owned + Equal>(one: Weakness<T>, all: [Weakness<T>]) -> Bool {
  others = all.filter(it => it.subject != one.subject)
  meets_the_rule(one.tally, others.sum(it => it.tally.lapses), others.sum(it => it.tally.successes))
}

// README.md's rule: at least three lapses, and a share of lapses that exceeds that of all the
// others, taken together, by a third or more. Their share is 0 if they've had no chances.
spec fn meets_the_rule(own: Tally, other_lapses: Int, other_successes: Int) -> Bool {
  (own_chances, other_chances) = (own.lapses + own.successes, other_lapses + other_successes)
  own.lapses >= 3
    and if other_chances == 0 {
      exceeds_by_a_third(own.lapses, own_chances, 0, 1)
    } else {
      exceeds_by_a_third(own.lapses, own_chances, other_lapses, other_chances)
    }
}

// Whether a/b - c/d >= 1/3.
spec fn exceeds_by_a_third(a: Int, b: Int, c: Int, d: Int) -> Bool { 3 * (a * d - c * b) >= b * d }

// The places that the advice names, in order, given the tags of these gauges.
pub fn places_to_watch(evidence: Evidence, gauges: Source) -> List<Weakness<Place>> {
  spec all = Place.all.map(subject => Weakness { subject, tally: evidence.noticing_at(subject) })
  claim is_the_worst_of(result.last(), all)

  // No tag hides a working gauge's blind spot, and the worst of those comes first.
  claim every it in all {
    if is_a_blind_spot(it, all) and not gauges.is_tagged_at(it.subject) {
      result.first() is some(first)
        and not gauges.is_tagged_at(first.subject)
        and it.tally.concern() <= first.tally.concern()
    }
  }

  // Only a tag on the worst place brings a second, which is a blind spot in service.
  claim result.size <= 2
  claim if result.size == 2 {
    all.has(result[0])
      and is_a_blind_spot(result[0], all)
      and not gauges.is_tagged_at(result[0].subject)
      and gauges.is_tagged_at(result[1].subject)
  }

  // A tagged place still counts among the others that a place is compared with.
  places = Place.all.map(subject => Weakness { subject, tally: evidence.noticing_at(subject) })
  spots = blind_spots(places)
  weakest = spots.max_by(it => it.tally.concern()) else return []
  if not gauges.is_tagged_at(weakest.subject) { return [weakest] }

  working = spots.filter(it => not gauges.is_tagged_at(it.subject))
  if working.max_by(it => it.tally.concern()) is some(next) { [next, weakest] } else { [weakest] }
}

pub fn weakest_zone(evidence: Evidence) -> Weakness<Zone>? {
  claim is_the_worst(result, Zone.all, it => evidence.noticing_in(it))

  worst(Zone.all.map(subject => Weakness { subject, tally: evidence.noticing_in(subject) }))
}

pub fn weakest_instrument(evidence: Evidence) -> Weakness<Instrument>? {
  claim is_the_worst(result, built_in, it => evidence.noticing_of(it.id))

  worst(built_in.map(subject => Weakness { subject, tally: evidence.noticing_of(subject.id) }))
}

pub fn weakest_scale(evidence: Evidence) -> Weakness<Scale>? {
  claim is_the_worst(result, Scale.all, it => evidence.reading_on(it))

  worst(Scale.all.map(subject => Weakness { subject, tally: evidence.reading_on(subject) }))
}

// However much someone misses, if it's the same everywhere they aren't sent to look in one place.
pub proof fn no_place_is_blamed_for_what_all_share(evidence: Evidence, gauges: Source) {
  require every place: Place { evidence.noticing_at(place) == evidence.noticing_at(:a1) }
  claim places_to_watch(evidence, gauges).is_empty()

  if places_to_watch(evidence, gauges).last() is some(weak) {
    all = Place.all.map(subject => Weakness { subject, tally: evidence.noticing_at(subject) })
    others = all.filter(it => it.subject != weak.subject)
    prove others.size == 11
    sum_same(others, it => it.tally.lapses, _ => weak.tally.lapses)
    sum_same(others, it => it.tally.successes, _ => weak.tally.successes)
    prove others.sum(it => it.tally.lapses) == 11 * weak.tally.lapses
    prove others.sum(it => it.tally.successes) == 11 * weak.tally.successes
  }
}

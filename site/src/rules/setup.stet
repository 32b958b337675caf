// The plant's twelve gauges, once they've all been accepted.
import unicode
import ./design { Fault, has_room }
import ./draft { Draft }
import ./instrument { Instrument }
import ./lines { read_lines, write_lines }
import ./panel { TroubleCount, least_sound, most_trouble }
import ./place { Place }

// That leaves room for one bad reading.
pub const least_in_service = least_sound + 1

// The gauges are in reading order.
pub type Setup { pub readonly instruments: List<Instrument> } where instruments.size == 12
  claim every i, it in @instruments { is_fit_for(it, Place.all[i]) }
  claim @instruments.count(it => not it.is_tagged) >= least_in_service

// It's known by its own place, and can be dealt both in range and out.
spec fn is_fit_for(instrument: Instrument, place: Place) -> Bool {
  opaque
  instrument.id == :plant(place, instrument.scale()) and has_room(instrument)
}

pub data Problem { place: Place, reason: Text }
pub data Refusal { problems: List<Problem>, has_too_many_tags: Bool }

// This is the only way to make a setup.
pub fn Setup.of(drafts: [Draft]) -> Setup {
  require drafts.size == 12

  // It's all or nothing, and a refusal names just the places that are wrong.
  spec has_enough = drafts.count(it => not it.is_tagged) >= 4
  claim succeeds == (has_enough and every place: Place { check(drafts, place) succeeds })
  claim if succeeds {
    every place: Place { check(drafts, place) returns it and it == result.at(place) }
  }

  claim if fails refusal {
    every place: Place {
      refusal.problems.any(it => it.place == place) == (check(drafts, place) fails)
    }
  }

  claim if fails refusal { refusal.has_too_many_tags != has_enough }

  var instruments = List<Instrument>(), problems = List<Problem>()
  for index, place in Place.all {
    invariant if problems.is_empty() {
      instruments.size == index and every i in 0..index {
        check(drafts, Place.all[i]) returns it and it == instruments[i]
      }
    }

    invariant if problems.is_empty() {
      every i, it in instruments { is_fit_for(it, Place.all[i]) }
    }

    invariant every other: Place {
      problems.any(it => it.place == other) == (Int(other) < index and check(drafts, other) fails)
    }

    instrument = check(drafts, place) catch fault {
      problems.push(Problem { place, reason: fault.reason })
      continue
    }

    instruments.push(instrument)
  }

  has_too_many_tags = drafts.count(it => not it.is_tagged) < least_in_service
  if has_too_many_tags or not problems.is_empty() { fail Refusal { problems, has_too_many_tags } }
  Setup { instruments }
}

// The gauge at one place in the form.
pub fn check(drafts: [Draft], place: Place) -> Instrument {
  require drafts.size == 12
  claim if succeeds {
    is_fit_for(result, place) and result.is_tagged == drafts[Int(place)].is_tagged
  }

  design = drafts[Int(place)].read()
  name = unicode.name_key(design.label)
  for other in Place.all {
    if other != place and unicode.name_key(drafts[Int(other)].name) == name {
      fail Fault { reason: "It has the same name as the gauge at the {other.label}." }
    }
  }

  design.build(place)
}

pub fn Setup.at(self, place: Place) -> Instrument { @instruments[Int(place)] }

pub fn Setup.room_for_trouble(self) -> TroubleCount {
  spec in_service = @instruments.count(it => not it.is_tagged)
  claim result == match in_service {
    4 => 1
    5 => 2
    else => 3
  }

  min(@instruments.count(it => not it.is_tagged) - least_sound, most_trouble)
}

pub fn Setup.drafts(self) -> List<Draft> { @instruments.map(it => Draft.of(it)) }

pub fn Setup.text(self) -> Text { write_lines(@drafts()) }

// This is none for text that can't be read, or that breaks a rule.
pub fn Setup.from_text(text: Str) -> Setup? {
  Setup.of(read_lines(text)) catch _ { none }
}

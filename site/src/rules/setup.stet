// The plant's twelve gauges, once they've all been accepted.
import unicode
import ./design { Fault, has_room }
import ./draft { Draft }
import ./instrument { Instrument }
import ./lines { read_lines, write_lines }
import ./place { Place }

// The gauges are in reading order.
pub type Setup { pub readonly instruments: List<Instrument> } where instruments.size == 12
  claim every i, it in @instruments { it.id == :plant(Place.all[i], it.scale()) and has_room(it) }

pub data Problem { place: Place, reason: Text }
pub data Refusal { problems: List<Problem> }

// This is the only way to make a setup.
pub fn Setup.of(drafts: [Draft]) -> Setup {
  require drafts.size == 12

  var instruments = List<Instrument>(), problems = List<Problem>()
  for place in Place.all {
    instrument = check(drafts, place) catch fault {
      problems.push(Problem { place, reason: fault.reason })
      continue
    }

    instruments.push(instrument)
  }

  if not problems.is_empty() { fail Refusal { problems } }
  Setup { instruments }
}

// The gauge at one place in the form.
pub fn check(drafts: [Draft], place: Place) -> Instrument {
  require drafts.size == 12

  design = drafts[Int(place)].read()
  name = unicode.name_key(design.label)
  for other in Place.all {
    if other != place and unicode.name_key(drafts[Int(other)].name) == name {
      fail Fault { reason: "It has the same name as the gauge at the {other.label}." }
    }
  }

  design.build(place)
}

pub fn Setup.at(self, place: Place) -> Instrument { @instruments[Int(place)] }

pub fn Setup.drafts(self) -> List<Draft> { @instruments.map(it => Draft.of(it)) }

pub fn Setup.text(self) -> Text { write_lines(@drafts()) }

// This is none for text that can't be read, or that breaks a rule.
pub fn Setup.from_text(text: Str) -> Setup? {
  Setup.of(read_lines(text)) catch _ { none }
}

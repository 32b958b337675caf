// One of the plant's gauges as it's typed, which may be anything.
import unicode
import ./amount { Amount, show }
import ./design { Design, Fault }
import ./instrument { Face, Instrument }

pub data Draft {
  name: Text,
  unit: Text,
  face: Text,
  start: Text,
  end: Text,
  worth: Text,
  low: Text,
  high: Text,
  is_tagged: Bool,
}

pub fn Draft.of(instrument: Instrument) -> Draft {
  Draft {
    name: instrument.label,
    unit: instrument.unit,
    face: instrument.face.name,
    start: show(instrument.start),
    end: show(instrument.end()),
    worth: show(instrument.step),
    low: instrument.low.map(it => show(it)) else "",
    high: instrument.high.map(it => show(it)) else "",
    is_tagged: instrument.is_tagged,
  }
}

pub fn Draft.read(self) -> Design {
  if unicode.trim_where(@name, is_invisible).is_empty() {
    fail Fault { reason: "It needs a name." }
  }

  Design {
    label: read_words("name", @name, 14),
    unit: read_words("unit", @unit, 6),
    face: Face.from_name(@face)
      else fail Fault { reason: "The face must be round, fan or upright." },
    start: read_amount("start", @start),
    end: read_amount("end", @end),
    step: read_amount("tick's worth", @worth),
    low: read_limit("low limit", @low),
    high: read_limit("high limit", @high),
    is_tagged: @is_tagged,
  }
}

fn is_invisible(letter: Char) -> Bool { letter.is_space() or unicode.is_default_ignorable(letter) }

// A letter with its accents is one character, however it was typed.
fn read_words(what: Str, typed: Str, most: Int) -> Text {
  words = unicode.trim(typed)
  if unicode.grapheme_count(words) > most {
    fail Fault { reason: "The {what} has more than {most} characters." }
  }

  if words.has(',') or words.has('\t') or words.has('\n') {
    fail Fault { reason: "The {what} can't have a comma, a tab or a line break." }
  }

  words
}

type Typed = Decimal(2)

fn read_amount(what: Str, typed: Str) -> Amount {
  number = Typed.read(unicode.trim(typed))
    else fail Fault { reason: "The {what} must be a number, with at most two decimals." }

  if number.units < 0 { fail Fault { reason: "The {what} can't be negative." } }
  Amount.of(number.units) else fail Fault { reason: "The {what} can't be more than 9999." }
}

fn read_limit(what: Str, typed: Str) -> Amount? {
  if unicode.trim(typed).is_empty() { none } else { read_amount(what, typed) }
}

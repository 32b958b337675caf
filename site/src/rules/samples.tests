// Gauges and panels for the tests of the rules.
import ./amount { Amount }
import ./gauge { Gauge }
import ./instrument { DialId, Instrument, built_in }
import ./ladder { Conditions }
import ./logbook { Entry }
import ./marking { Answer, Report, mark }
import ./panel { Panel }
import ./place { Place }

pub fn dial(id: DialId) -> Instrument {
  built_in.first_where(it => it.id == id) else panic("that isn't built in")
}

pub fn gauge_at(id: DialId, tick: Int) -> Gauge {
  Gauge.at(dial(id), tick) else panic("that needle isn't fair")
}

// The instruments are in the order of their table. Those in trouble are two ticks too high.
pub fn panel_with(trouble: [Place]) -> Panel {
  Panel(Place.all.map(place => {
    instrument = built_in[Int(place)]
    high = (instrument.highest_allowed() - instrument.start) / instrument.step
    gauge_at(instrument.id, high + (if trouble.has(place) { 2 } else { -2 }))
  }))
}

pub fn entry(trouble: [Place], flags: [Place], answer: Answer? = none) -> Entry {
  Entry {
    conditions: Conditions { level: 1, is_bare: false },
    marks: mark(panel_with(trouble), Report { flags, answer }),
  }
}

// Head loss is out at 46, and is caught. Its ticks are worth two.
pub fn head_loss_read_as(amount: Amount?) -> Entry {
  entry([:b1], [:b1], answer: Answer { place: :b1, amount })
}

// Panels whose only trouble is at this place, where it's missed so many times and otherwise caught.
pub fn missed_of(place: Place, missed: Size, chances: Size) -> List<Entry> {
  List.filled(missed, entry([place], [])) + List.filled(chances - missed, entry([place], [place]))
}

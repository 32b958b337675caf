// Gauges and panels for the tests of the rules.
import ./amount { Amount }
import ./gauge { Gauge, fair_gauges }
import ./instrument { DialId, Instrument, built_in }
import ./ladder { Conditions }
import ./logbook { Entry }
import ./marking { Answer, Report, mark }
import ./panel { Panel }
import ./place { Place }
import ./setup { Setup }
import ./source { Plant }

// The sample plant, which most tests of a setup start from.
pub const plant_lines = """
  Raw flow,m³/h,round,0,2000,100,600,1500
  Raw turbidity,NTU,round,0,50,2,,30
  Inlet pH,pH,round,0,14,0.5,6,9
  Feed temp,°C,upright,0,40,2,10,30
  Filter 1 DP,kPa,round,0,100,5,,70
  Filter 2 DP,kPa,round,0,100,5,,70
  Filtrate NTU,NTU,fan,0,1,0.05,,0.3
  RO pressure,bar,round,0,25,1,8,17
  Permeate EC,µS/cm,fan,0,200,10,,120
  UV dose,mJ/cm²,round,0,200,10,80,
  Chlorine,mg/L,fan,0,5,0.25,1,3
  Outlet pH,pH,round,4,10,0.2,6.5,8.5
  """

// The same, with the gauges at these places out of service.
pub fn lines_with_tags(tagged: [Place]) -> Text {
  lines = plant_lines.lines()
  Place.all.map(it => lines[Int(it)] + if tagged.has(it) { ",out" } else { "" }).join("\n")
}

pub fn setup_of(lines: Str) -> Setup { Setup.from_text(lines) else panic("that setup is refused") }

pub fn dial(id: DialId) -> Instrument {
  built_in.first_where(it => it.id == id) else panic("that isn't built in")
}

pub fn gauge_at(id: DialId, tick: Int) -> Gauge {
  Gauge.at(dial(id), tick) else panic("that needle isn't fair")
}

// The instruments are in the order of their table. Those in trouble are two ticks too high.
pub fn panel_with(trouble: [Place]) -> Panel {
  Panel(Place.all.map(place => {
    instrument = built_in[Int(place)]
    high = (instrument.highest_allowed() - instrument.start) / instrument.step
    gauge_at(instrument.id, high + (if trouble.has(place) { 2 } else { -2 }))
  }))
}

pub fn entry(trouble: [Place], flags: [Place], answer: Answer? = none) -> Entry {
  Entry {
    conditions: Conditions { level: 1, is_bare: false },
    marks: mark(panel_with(trouble), Report { flags, answer }),
  }
}

// Head loss is out at 46, and is caught. Its ticks are worth two.
pub fn head_loss_read_as(amount: Amount?) -> Entry {
  entry([:b1], [:b1], answer: Answer { place: :b1, amount })
}

// Panels whose only trouble is at this place, where it's missed so many times and otherwise caught.
pub fn missed_of(place: Place, missed: Size, chances: Size) -> List<Entry> {
  List.filled(missed, entry([place], [])) + List.filled(chances - missed, entry([place], [place]))
}

pub fn sample_plant() -> Plant { Plant { setup: setup_of(plant_lines) } }

pub fn plant_with_tags(tagged: [Place]) -> Plant {
  Plant { setup: setup_of(lines_with_tags(tagged)) }
}

// Each needle is at the lowest tick that it may have.
pub fn plant_entry(trouble: [Place], flags: [Place], answer: Answer? = none) -> Entry {
  setup = sample_plant().setup
  panel = Panel(Place.all.map(place => fair_gauges(setup.at(place), trouble.has(place))[0]))
  Entry { ..entry([], []), marks: mark(panel, Report { flags, answer }) }
}

// Twenty of the plant's panels. Outlet pH was missed 3 times in 3, and nothing else was missed.
pub fn outlet_missed() -> List<Entry> {
  caught = List.filled_by(17, i => Place.all[i % 11]).map(it => plant_entry([it], [it]))
  List.filled(3, plant_entry([:c4], [])) + caught
}

// Gauges and panels for the tests of the rules.
import ./gauge { Gauge }
import ./instrument { Instrument }
import ./panel { Panel }
import ./place { Place }

pub fn gauge_at(instrument: Instrument, tick: Int) -> Gauge {
  Gauge.at(instrument, tick) else panic("that needle isn't fair")
}

// The instruments are in the order of their table. Those in trouble are two ticks too high.
pub fn panel_with(trouble: [Place]) -> Panel {
  Panel(Place.all.map(place => {
    instrument = Instrument.all[Int(place)]
    gauge_at(instrument, instrument.high + (if trouble.has(place) { 2 } else { -2 }))
  }))
}

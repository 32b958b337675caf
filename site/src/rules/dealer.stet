// Makes up panels, and leans their trouble toward what the operator has been overlooking.
import random { Rng }
import ./gauge { Gauge }
import ./hat { draw_order }
import ./instrument { Instrument }
import ./logbook { Evidence }
import ./panel { Panel, TroubleCount }
import ./place { Place }

pub fn deal(edit rng: Rng, trouble: TroubleCount, evidence: Evidence) -> Panel {
  claim result.trouble_count() == trouble

  places = draw_order(edit rng, Place.all.map(place => evidence.noticing_at(place).concern()))
  var instruments = draw_order(edit rng, Instrument.all.map(it => concern_for(it, evidence)))

  // The first few of each order get the trouble. The rest are mixed again, or a weak dial would
  // tend to sit in a weak place even when all is well.
  rng.shuffle(edit instruments[trouble..])

  var placed = List<(Int, Gauge)>()
  for turn in 0..12 {
    invariant placed.size == turn and placed.count(pair => pair.1.is_out()) == min(turn, trouble)

    gauge = set_needle(edit rng, Instrument.all[instruments[turn]], turn < trouble)
    placed.push((places[turn], gauge))
  }

  placed.sort_by(pair => pair.0)
  Panel(placed.map(pair => pair.1))
}

// An instrument needs practice if it goes unnoticed, or if scales like its own are misread.
fn concern_for(instrument: Instrument, evidence: Evidence) -> Size {
  evidence.noticing_of(instrument).concern() + evidence.reading_on(instrument.scale).concern()
}

fn set_needle(edit rng: Rng, instrument: Instrument, is_out: Bool) -> Gauge {
  claim result.instrument == instrument and result.is_out() == is_out

  rng.choice(fair_gauges(instrument, is_out)) else panic("every scale has room for both")
}

fn fair_gauges(instrument: Instrument, is_out: Bool) -> List<Gauge> {
  claim every gauge in result { gauge.instrument == instrument and gauge.is_out() == is_out }

  var gauges = List<Gauge>()
  for tick in 0..=instrument.last {
    if Gauge.at(instrument, tick) is some(gauge) and gauge.is_out() == is_out { gauges.push(gauge) }
  }

  gauges
}

// Makes up panels, and leans their trouble toward what the operator has been overlooking.
import random { Rng }
import ./gauge { Gauge, fair_gauges }
import ./hat { draw_order, has_a_turn, is_order }
import ./instrument { Instrument, built_in }
import ./logbook { Evidence }
import ./panel { Panel, TroubleCount, allows_for_tags }
import ./place { Place }
import ./setup { Setup }
import ./source { Source }
import ./tally { Tally }

pub fn deal(edit rng: Rng, source: Source, planned: TroubleCount, evidence: Evidence) -> Panel {
  claim result.trouble_count() == source.trouble_for(planned) and source.is_behind(result)
  claim if source == :practice {
    any deal_practice(_, _, given) returned dealt { given == evidence and dealt == result }
  } else {
    any deal_plant(_, _, _, given) returned dealt { given == evidence and dealt == result }
  }

  trouble = source.trouble_for(planned)
  match source {
    :practice => deal_practice(edit rng, trouble, evidence)
    :plant(plant) => deal_plant(edit rng, plant.setup, trouble, evidence)
  }
}

// A gauge needs practice if it goes unnoticed, or if scales like its own are misread. `noticing` is
// its place's on a plant, where it stays put, and its dial's on the practice panel.
fn tickets_for(instrument: Instrument, noticing: Tally, evidence: Evidence) -> Size {
  noticing.concern() + evidence.reading_on(instrument.scale()).concern()
}

// The plant's gauges stay put, so one draw settles both the place and the dial.
fn deal_plant(edit rng: Rng, setup: Setup, trouble: TroubleCount, evidence: Evidence) -> Panel {
  proved require trouble <= setup.room_for_trouble()
  claim result.trouble_count() == trouble
  claim every place: Place { result.at(place).instrument == setup.at(place) }

  // A place has tickets for its own misses, and for the misreadings of every scale like its own.
  // The trouble is at the first places to be drawn that are in service.
  claim any draw_order(_, tickets) returned order {
    working = order.filter(it => not setup.instruments[it].is_tagged)
    tickets.size == 12 and order.size == 12 and working.size >= trouble and every place: Place {
      tickets[Int(place)]
          == evidence.noticing_at(place).concern()
            + evidence.reading_on(setup.at(place).scale()).concern()
        and result.at(place).is_out() == working[..trouble].has(Int(place))
    }
  }

  tickets =
    Place.all.map(place => tickets_for(setup.at(place), evidence.noticing_at(place), evidence))
  places = tagged_last(draw_order(edit rng, tickets), setup)
  var gauges = List<Gauge>()
  for turn in 0..12 {
    invariant gauges.size == turn and gauges.count(gauge => gauge.is_out()) == min(turn, trouble)
    invariant every i in 0..turn {
      gauges[i].instrument == setup.instruments[places[i]] and gauges[i].is_out() == (i < trouble)
    }

    gauges.push(set_needle(edit rng, setup.instruments[places[turn]], turn < trouble))
  }

  prove every i in trouble..trouble + 3 {
    not gauges[i].instrument.is_tagged and not gauges[i].is_out()
  }

  prove allows_for_tags(gauges)
  panel = arrange(gauges, places)
  prove every place: Place {
    tickets[Int(place)] == tickets_for(setup.at(place), evidence.noticing_at(place), evidence)
  }

  prove every place: Place {
    places.find(Int(place)) is some(turn)
      and panel.at(place).instrument == setup.at(place)
      and panel.at(place).is_out() == (turn < trouble)
  } by {
    has_a_turn(places, Int(place))
  }

  prove every place: Place {
    panel.at(place).is_out() == places[..trouble].has(Int(place))
  }

  panel
}

// Passing over the tagged places leaves the others the same odds against each other.
fn tagged_last(drawn: [Int], setup: Setup) -> List<Int> {
  proved require is_order(drawn, 12)
  spec in_service = setup.instruments.count(it => not it.is_tagged)
  claim is_order(result, 12)
  claim result[..in_service] == drawn.filter(it => not setup.instruments[it].is_tagged)
  claim every turn in 0..12 {
    setup.instruments[result[turn]].is_tagged == (turn >= in_service)
  }

  working = drawn.filter(it => not setup.instruments[it].is_tagged)
  prove working.size == in_service by { each_is_drawn_once(drawn, setup) }
  places = working + drawn.filter(it => setup.instruments[it].is_tagged)
  prove is_permutation(places, drawn)
  places
}

proof fn each_is_drawn_once(drawn: [Int], setup: Setup) {
  require is_order(drawn, 12)
  claim drawn.count(it => not setup.instruments[it].is_tagged)
    == setup.instruments.count(it => not it.is_tagged)

  // Once they're sorted, each place is at its own index.
  spec sorted = drawn.sorted()
  prove every i in 1..12 { sorted[i - 1] < sorted[i] }
  prove every i in 0..12 { sorted[i] == i }
  prove sorted.count(it => not setup.instruments[it].is_tagged)
    == setup.instruments.count(it => not it.is_tagged)
}

fn deal_practice(edit rng: Rng, trouble: TroubleCount, evidence: Evidence) -> Panel {
  claim result.trouble_count() == trouble
  claim every instrument in built_in { result.gauges.any(gauge => gauge.instrument == instrument) }

  // The trouble is at the first places to be drawn, from a hat with each place's concern in
  // tickets.
  claim any draw_order(_, tickets) returned order {
    tickets.size == 12 and order.size == 12 and every place: Place {
      tickets[Int(place)] == evidence.noticing_at(place).concern()
        and result.at(place).is_out() == order[..trouble].has(Int(place))
    }
  }

  // Likewise, it's on the first dials to be drawn. A dial has tickets for its own misses, and for
  // the misreadings of every scale like its own.
  claim any draw_order(_, tickets) returned order {
    tickets.size == 12
      and order.size == 12
      and (every i, dial in built_in {
        tickets[i]
          == evidence.noticing_of(dial.id).concern() + evidence.reading_on(dial.scale()).concern()
      })
      and every gauge in result.gauges { is_out_if_drawn(gauge, order[..trouble]) }
  }

  place_tickets = Place.all.map(place => evidence.noticing_at(place).concern())
  dial_tickets = built_in.map(it => tickets_for(it, evidence.noticing_of(it.id), evidence))
  places = draw_order(edit rng, place_tickets)
  dials = draw_order(edit rng, dial_tickets)
  panel = arrange(set_needles(edit rng, dials, trouble), places)
  prove every place: Place {
    place_tickets[Int(place)] == evidence.noticing_at(place).concern()
  }

  prove every place: Place {
    places.find(Int(place)) is some(turn) and panel.at(place).is_out() == (turn < trouble)
  } by {
    has_a_turn(places, Int(place))
  }

  prove every place: Place {
    panel.at(place).is_out() == places[..trouble].has(Int(place))
  }

  prove every gauge in panel.gauges { is_out_if_drawn(gauge, dials[..trouble]) }

  panel
}

// It's one of the built-in dials, and is out just if that one's position was drawn.
spec fn is_out_if_drawn(gauge: Gauge, drawn: [Int]) -> Bool {
  any i, dial in built_in { gauge.instrument == dial and gauge.is_out() == drawn.has(i) }
}

// Returns a gauge for each dial, with trouble on the first few, which stay first.
fn set_needles(edit rng: Rng, dials: [Int], trouble: TroubleCount) -> List<Gauge> {
  proved require is_order(dials, 12)
  claim result.size == 12 and result.count(gauge => gauge.is_out()) == trouble
  claim every turn in 0..12 { result[turn].is_out() == (turn < trouble) }
  claim every gauge in result { is_out_if_drawn(gauge, dials[..trouble]) }

  claim every dial in built_in { result.any(gauge => gauge.instrument == dial) }

  // The rest are mixed again, or a weak dial would tend to sit in a weak place even when all is
  // well.
  var mixed: List<Int> = copy dials
  rng.shuffle(edit mixed[trouble..])
  prove is_permutation(mixed, dials)
  prove is_order(mixed, 12)

  var gauges = List<Gauge>()
  for turn in 0..12 {
    invariant gauges.size == turn and gauges.count(gauge => gauge.is_out()) == min(turn, trouble)
    invariant every i in 0..turn {
      gauges[i].instrument == built_in[mixed[i]] and gauges[i].is_out() == (i < trouble)
    }

    gauges.push(set_needle(edit rng, built_in[mixed[turn]], turn < trouble))
  }

  prove every i, dial in built_in {
    mixed.find(i) is some(turn) and gauges[turn].instrument == dial
  } by {
    has_a_turn(mixed, i)
  }

  gauges
}

// Mounts each gauge at the place that was drawn in its turn.
fn arrange(gauges: [Gauge], places: [Int]) -> Panel {
  proved require gauges.size == 12 and is_order(places, 12) and allows_for_tags(gauges)
  claim every turn in 0..12 { result.gauges[places[turn]] == gauges[turn] }
  claim is_permutation(result.gauges, gauges)
  claim result.trouble_count() == gauges.count(gauge => gauge.is_out())

  var placed = List.filled_by(12, turn => (places[turn], gauges[turn]))
  spec unsorted = placed
  placed.sort_by(pair => pair.0)

  // Twelve different places in ascending order can only be each at its own index.
  prove every i in 0..12 { 0 <= placed[i].0 < 12 }
  prove every i in 1..12 { placed[i - 1].0 < placed[i].0 }
  prove every i in 0..12 { placed[i].0 == i }
  prove unsorted.map(pair => pair.1) == gauges
  Panel(placed.map(pair => pair.1))
}

fn set_needle(edit rng: Rng, instrument: Instrument, is_out: Bool) -> Gauge {
  claim result.instrument == instrument and result.is_out() == is_out

  rng.choice(fair_gauges(instrument, is_out)) else panic("every scale has room for both")
}

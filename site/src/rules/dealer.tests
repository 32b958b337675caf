import ./instrument { DialId }
import ./logbook { Entry }
import ./marking { Answer }
import ./samples {
  entry, head_loss_read_as, outlet_missed, plant_entry, plant_with_tags, sample_plant,
}

test "every instrument can be dealt both in range and out" {
  instrument = each(built_in)
  expect fair_gauges(instrument, true).size >= 7 and fair_gauges(instrument, false).size >= 5
}

test "a panel has each instrument once, and just the trouble that was planned" (
  seed: Int,
  trouble: TroubleCount,
) {
  var rng = random.new(seed)
  panel = deal(edit rng, :practice, trouble, Evidence.of([entry([:a1], [])]))
  expect Set.of(panel.gauges.map(gauge => gauge.instrument.id)).size == 12
  expect panel.trouble_count() == trouble
}

// Deals 6,000 panels with one gauge out, so an even share for a place or an instrument is 500.
fn trouble_dealt_after(entries: [Entry]) -> List<(Place, DialId)> {
  var rng = random.new(7), dealt = List<(Place, DialId)>()
  evidence = Evidence.of(entries)
  for _ in 0..6000 {
    panel = deal(edit rng, :practice, 1, evidence)
    for place in Place.all.filter(it => panel.at(it).is_out()) {
      dealt.push((place, panel.at(place).instrument.id))
    }
  }

  dealt
}

test "a newcomer's trouble is spread evenly" {
  dealt = trouble_dealt_after([])
  expect Place.all.all(place => 420 < dealt.count(it => it.0 == place) < 580)
  expect built_in.all(instrument => 420 < dealt.count(it => it.1 == instrument.id) < 580)
}

test "trouble moves toward a neglected place and dial, but still turns up everywhere" {
  dealt = trouble_dealt_after(List.filled(4, entry([:c1, :a2], [:a2])))
  expect dealt.count(it => it.0 == :c1) > 1000
  expect dealt.count(it => it.1 == :pressure) > 650
  expect dealt.count(it => it.0 == :a2) < 300
  expect Place.all.all(place => dealt.any(it => it.0 == place))
}

test "guesses don't change the deal" (seed: Int, guessed: Place) {
  missed = List.filled(3, entry([:c4], []))
  guesses = List.filled(10, entry([guessed], Place.all))
  var rng = random.new(seed), twin = random.new(seed)
  expect deal(edit rng, :practice, 2, Evidence.of(missed + guesses))
    == deal(edit twin, :practice, 2, Evidence.of(missed))
}

test "misreading one scale brings more trouble on the others like it" {
  dealt = trouble_dealt_after(List.filled(6, head_loss_read_as(4300)))
  expect dealt.count(it => it.1 is :ph | :oxygen) > 1350
}

test "a weak dial isn't drawn to a weak place when all is well" {
  var rng = random.new(7), together = 0
  evidence = Evidence.of(List.filled(20, entry([:c1], [])))
  for _ in 0..6000 {
    if deal(edit rng, :practice, 0, evidence).at(:c1).instrument.id == :pressure { together += 1 }
  }

  expect 420 < together < 580
}

test "needles land on every fair tick, in range and on both sides of it" {
  var rng = random.new(7), ticks = Set<Int>()
  for _ in 0..1000 {
    for gauge in deal(edit rng, :practice, 3, Evidence.of([])).gauges {
      if gauge.instrument.id == :head_loss { ticks.add(gauge.tick) }
    }
  }

  expect List.filled_by(31, tick => tick).filter(tick => not ticks.has(tick))
    == [6, 7, 8, 20, 21, 22]
}

test "the plant's gauges stay in their places, with just the trouble that was planned" (
  seed: Int,
  trouble: TroubleCount,
) {
  var rng = random.new(seed)
  panel = deal(edit rng, :plant(sample_plant()), trouble, Evidence.of([plant_entry([:a1], [])]))
  expect panel.gauges.map(gauge => gauge.instrument) == sample_plant().setup.instruments
  expect panel.trouble_count() == trouble
}

// How many of 6,000 of the plant's panels have their one trouble at each place.
fn plant_trouble_after(entries: [Entry], tagged: [Place] = []) -> List<Int> {
  var rng = random.new(7), counts = List.filled(12, 0)
  (source, evidence) = (Source.plant(plant_with_tags(tagged)), Evidence.of(entries))
  for _ in 0..6000 {
    for index, gauge in deal(edit rng, source, 1, evidence).gauges {
      if gauge.is_out() { counts[index] += 1 }
    }
  }

  counts
}

test "the plant's trouble starts out even, and leans toward a missed place" {
  expect plant_trouble_after([]).all(count => 420 < count < 580)
  counts = plant_trouble_after(List.filled(6, plant_entry([:c1], [])))
  expect counts[8] > 750 and counts.count(count => 380 < count < 540) == 11
}

// Ticks are worth two at a2, a4 and c4, and only a2 has been asked about.
test "the plant's trouble leans toward every scale like one that's misread" {
  misread = plant_entry([:a2], [:a2], answer: Answer { place: :a2, amount: 3300 })
  counts = plant_trouble_after(List.filled(6, misread))
  expect Place.all.filter(place => counts[Int(place)] > 600) == [:a2, :a4, :c4]
}

// With ten in service an even share is 600. A place has 60 tickets, or 116 after these misses.
test "a tagged gauge gets no trouble however it's been missed, and the rest lean as ever" {
  missed = List.filled(6, plant_entry([:b2], []))
  even = plant_trouble_after(missed, tagged: [:b2, :c2])
  expect (even[5], even[9]) == (0, 0) and even.count(count => 520 < count < 680) == 10

  counts = plant_trouble_after(missed + List.filled(6, plant_entry([:c1], [])), tagged: [:b2, :c2])
  expect (counts[5], counts[9]) == (0, 0) and 960 < counts[8] < 1160
  expect counts.count(count => 470 < count < 630) == 9
}

test "four gauges in service have room for one bad reading, five for two, and more for three" (
  seed: Int,
  planned: TroubleCount,
) {
  (in_service, room) = each((4, 1), (5, 2), (6, 3), (11, 3))
  var rng = random.new(seed), places: List<Place> = Place.all
  rng.shuffle(edit places)
  panel = deal(edit rng, :plant(plant_with_tags(places[in_service..])), planned, Evidence.of([]))
  expect panel.trouble_count() == min(planned, room)
  expect places[in_service..].all(place => not panel.at(place).is_out())
}

// Outlet pH has 105 of the 642 tickets, which is 981 panels in 6,000.
test "a missed gauge has no trouble while it's tagged, and the most once it's untagged" {
  expect plant_trouble_after(outlet_missed(), tagged: [:c4])[11] == 0
  counts = plant_trouble_after(outlet_missed())
  expect 880 < counts[11] < 1080 and counts[..11].all(count => count < 560)
}

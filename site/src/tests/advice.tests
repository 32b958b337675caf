// What the advice names, and what it doesn't.
import random { Rng }
import test_tabs { css, wait }
import ../rules/instrument { DialId }
import ../rules/logbook { Entry }
import ../rules/marking { Answer, Check, Finding, Marks, Outcome }
import ../rules/place { Place }
import ../rules/samples { entry, head_loss_read_as, lines_with_tags, missed_of, plant_entry }
import ./helpers/fitter { open_plant, save_change, toggle_tags }
import ./helpers/history { History, report_on, save, save_plant }
import ./helpers/operator { open_panel, play_without_flags, proceed, report }

with test_tabs

const no_blind_spot = "No blind spot stands out yet. It takes three or more slips in one place, zone, dial or scale, at a rate well above that of the rest."

fn advice_on(entries: List<Entry>) -> List<Text> { report_on(entries).texts(css(".advice li")) }

test "someone who misses a lot, everywhere alike, has no blind spot" {
  missed = each(2, 3, 8)
  expect advice_on(Place.all.flat_map(place => missed_of(place, missed, 8))) == [no_blind_spot]
}

// On these panels Sludge bed is at c4.
test "a half against a sixth is just enough" {
  expect advice_on(missed_of(:c4, 4, 8) + missed_of(:a1, 2, 12)) == [
    "Look at the bottom right corner. You missed trouble there 4 times in 8.",
    "Watch the Sludge bed dial. You missed it 4 times in 8.",
  ]
  expect advice_on(missed_of(:c4, 4, 8) + missed_of(:a1, 2, 11)) == [no_blind_spot]
}

test "two misses aren't a blind spot" { expect advice_on(missed_of(:c4, 2, 2)) == [no_blind_spot] }

test "misses in different corners add up to advice about the corners" {
  tab = report_on([entry([:a1], []), entry([:a4], []), entry([:c4, :a2], [:a2])])
  expect tab.texts(css(".advice li"))
    == ["Look at the corners of the panel. You missed trouble there 3 times in 3."]
}

test "on the plant too, a zone is named only when no place is, and guesses age old panels out" {
  tab = open_plant()
  missed = [plant_entry([:a1], []), plant_entry([:a4], []), plant_entry([:c4], [])]
  guesses = List.filled(117, plant_entry([:b2], [:b2, :a1, :a2, :a3]))
  save_plant(tab, History { entries: missed + guesses })
  tab.click("Blind spots")
  expect tab.texts(css(".advice b")) == ["Look at the corners of the panel."]

  tab.click("Drill")
  report(tab, open_panel(tab))
  wait(1s)
  tab.click("I didn't read it")
  tab.click("Blind spots")
  expect tab.texts(css(".report > h2, .advice b"))
    == ["From your last 120 panels", "No blind spot stands out yet."]
}

// Tank level is out at 85, and its ticks are worth five.
fn fives_misread(times: Size) -> List<Entry> {
  List.filled_by(4, i => {
    amount = if i < times { 8000 } else { 8500 }
    entry([:b3], [:b3], answer: Answer { place: :b3, amount })
  })
}

test "a scale is named only if it's misread much more than the others" {
  twos = List.filled(3, head_loss_read_as(4300)) + [head_loss_read_as(4600)]
  expect advice_on(twos + fives_misread(1))
    == ["Ticks worth two trip you up. You misread them 3 times in 4."]
  expect advice_on(twos + fives_misread(2)) == [no_blind_spot]
}

const outlet = "Look at the bottom right corner (Outlet pH). You missed trouble there 5 times in 5."
const tagged_outlet = "Look at the bottom right corner (Outlet pH, out of service). You missed trouble there 5 times in 5."
const raw_flow = "Look at the top left corner (Raw flow). You missed trouble there 4 times in 4."

// Outlet pH was missed 5 times in 5, Raw flow every time, and each other gauge 0 times in 2.
fn two_missed(raw_flow_misses: Size) -> History {
  caught = Place.all[1..11].flat_map(it => List.filled(2, plant_entry([it], [it])))
  History {
    entries: List.filled(5, plant_entry([:c4], []))
      + List.filled(raw_flow_misses, plant_entry([:a1], []))
      + caught,
  }
}

test "a tagged gauge's advice says so, and comes after that for the worst in service" {
  set_time_limit(120s)
  (tagged, misses, advice): (List<Place>, Size, List<Text>) = each(
    ([], 4, [outlet]),
    ([:c4], 4, [raw_flow, tagged_outlet]),
    ([:a1, :c4], 4, [tagged_outlet]),
    ([:c4], 2, [tagged_outlet]),
    ([:a1], 4, [outlet]),
  )
  tab = open_plant(lines: lines_with_tags(tagged))
  save_plant(tab, two_missed(misses))
  tab.click("Blind spots")
  expect tab.texts(css(".report .advice li")) == advice
}

test "a tagged place that's a blind spot is named in place of its zone, like any other" {
  (misses, advice): (Size, Text) = each(
    (
      3,
      "Look at the bottom right corner (Outlet pH, out of service). You missed trouble there 3 times in 3.",
    ),
    (2, "Look at the corners of the panel. You missed trouble there 5 times in 5."),
  )
  missed = List.filled(misses, Place.c4) + [:a1, :a4, :c1]
  caught = Place.all.filter(it => it.zone != :corner)[..6].map(it => plant_entry([it], [it]))
  tab = open_plant(lines: lines_with_tags([:c4]))
  save_plant(tab, History { entries: missed.map(it => plant_entry([it], [])) + caught })
  tab.click("Blind spots")
  expect tab.texts(css(".report .advice li")) == [advice]
}

test "a round's summary goes by the tags that are saved, and not by the round's own" {
  set_time_limit(120s)
  was_tagged = each(false, true)
  tab = open_plant(lines: lines_with_tags(if was_tagged { [Place.c4] } else { List<Place>() }))
  for _ in 0..8 { play_without_flags(tab) }
  proceed(tab)
  save_plant(tab, two_missed(4))
  toggle_tags(tab, ["c4"])
  tab.click("Drill")
  advice: List<Text> = if was_tagged { [outlet] } else { [raw_flow, tagged_outlet] }
  expect tab.texts(css(".desk .advice li")) == advice
}

test "a round's summary keeps the round's own names" {
  set_time_limit(120s)
  tab = open_plant()
  for _ in 0..8 { play_without_flags(tab) }
  proceed(tab)
  save_plant(tab, two_missed(4))
  save_change(tab, "c4", "Name", "Final pH")
  tab.click("Drill")
  expect tab.texts(css(".desk .advice li")) == [outlet]
}

// A panel with one bad reading.
data Trial { place: Place, dial: DialId, is_missed: Bool, is_misread: Bool }

// With so few places and dials, each has enough chances to stand out now and then.
fn random_trial(edit rng: Rng) -> Trial {
  place = [Place.a1, :c4, :a2, :b1, :b2][rng.below(5)]
  dial = [DialId.chlorine, :ph, :oxygen, :flow][rng.below(4)]
  Trial { place, dial, is_missed: rng.chance(0.4), is_misread: rng.chance(0.5) }
}

fn Trial.entry(self) -> Entry {
  outcome = if @is_missed { Outcome.missed } else { :caught }
  check = Check {
    instrument: @dial,
    verdict: if @is_misread { :misread(:one_tick) } else { :right },
  }

  marks = Marks {
    findings: [Finding { place: @place, instrument: @dial, outcome }],
    check: if @is_missed { none } else { check },
  }

  Entry { ..entry([], []), marks }
}

// Each chance has the words that would name its subject, and whether it was a lapse. This returns
// the sentences that README.md's rule allows.
fn allowed(chances: [(Text, Bool)]) -> List<Text> {
  chances.filter_map(((words, _)) => {
    (own, rest) = (chances.filter(it => it.0 == words), chances.filter(it => it.0 != words))
    (lapses, rest_size) = (own.count(it => it.1), max(rest.size, 1))
    needed = own.size * (3 * rest.count(it => it.1) + rest_size)
    if lapses < 3 or 3 * lapses * rest_size < needed { return none }
    "{words} {lapses} times in {own.size}."
  })
}

// The sentences that are allowed about places, zones, dials and scales.
fn allowed_of_each_kind(trials: [Trial]) -> (List<Text>, List<Text>, List<Text>, List<Text>) {
  there = "You missed trouble there"
  places = trials.map(it => ("Look at the {it.place.label}. {there}", it.is_missed))
  zones = trials.map(
    it => ("Look at the {it.place.zone.label.lower_ascii()} of the panel. {there}", it.is_missed)
  )
  dials =
    trials.map(it => ("Watch the {samples.dial(it.dial).label} dial. You missed it", it.is_missed))
  caught = trials.filter(it => not it.is_missed)
  scales =
    caught.map(it => ("{it.dial.scale().label} trip you up. You misread them", it.is_misread))
  (allowed(places), allowed(zones), allowed(dials), allowed(scales))
}

test "on any record, the advice has one true blind spot for each kind that has any" {
  set_time_limit(120s)
  tab = report_on([])
  var rng = random.new(1), tries = Map<(Bool, Bool, Bool, Bool), Int>()
  while tries.values().sum() < 16 * 8 {
    trials = List.filled_by(24, _ => random_trial(edit rng))
    (places, zones, dials, scales) = allowed_of_each_kind(trials)

    // There are sixteen mixes of the kinds that have a blind spot. Some are rare, and each gets
    // eight tries.
    mix = (places.is_empty(), zones.is_empty(), dials.is_empty(), scales.is_empty())
    if tries.get(mix) == 8 { continue }
    tries.get_or_insert(mix, 0) += 1

    // A place is more exact than a zone, so it's named in place of one.
    kinds = [if places.is_empty() { zones } else { places }, dials, scales].filter(
      it => not it.is_empty()
    )
    save(tab, History { entries: trials.map(it => it.entry()) })
    advice = tab.texts(css(".advice li"))
    if kinds.is_empty() {
      expect advice == [no_blind_spot]
    } else {
      expect advice.size == kinds.size and every i in 0..kinds.size { kinds[i].has(advice[i]) }
    }
  }
}

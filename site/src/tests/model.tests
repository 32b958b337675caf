// Plays random turns through the page, beside a plain model of README.md's rules. The model
// knows only what's drawn and what was clicked.
import random { Rng }
import test_tabs { BrowserTab, css, wait }
import ../rules/ladder { Level, Standing }
import ../rules/place { Place }
import ../rules/samples { lines_with_tags }
import ./helpers/eyes { Sight, only_text, places, tags_on }
import ./helpers/fitter { open_plant }
import ./helpers/history { History, open_with, save_plant }
import ./helpers/operator { answer, asked_about, level, open_panel, proceed, trouble_in }

with test_tabs

type Flagging = the_trouble | one_too_few | one_too_many | three_too_many | everything | nothing
type Reading = right | wrong | passed
type Detour = straight_on | change_of_mind | visit_the_report | reload_midway | reload_after
data Turn { flagging: Flagging, reading: Reading, detour: Detour }

data Model {
  level: Int,
  is_halfway: Bool = false,
  panels: Int = 0,
  caught: List<Text> = [],
  missed: List<Text> = [],
  guesses: Int = 0,
  false_alarms: Int = 0,
  readings: Int = 0,
  misread: Int = 0,
}

fn Model.add(edit self, sights: [Sight], flags: [Sight], reading: Reading) {
  @panels += 1
  false_alarms = flags.count(sight => not sight.is_out())
  for sight in trouble_in(sights) {
    if not flags.has(sight) {
      @missed.push(sight.place)
    } else if false_alarms >= 3 {
      @guesses += 1
    } else {
      @caught.push(sight.place)
    }
  }

  @false_alarms += false_alarms
  if not flags.is_empty() and reading != :passed { @readings += 1 }
  if not flags.is_empty() and reading == :wrong { @misread += 1 }

  if sights.any(sight => sight.is_out() != flags.has(sight)) {
    @level = max(@level - 1, 1)
    @is_halfway = false
  } else if flags.is_empty() {
    return
  } else if reading != :right {
    @is_halfway = false
  } else if @is_halfway and @level < 10 {
    @level += 1
    @is_halfway = false
  } else {
    @is_halfway = true
  }
}

fn choose(sights: [Sight], flagging: Flagging) -> List<Sight> {
  trouble = trouble_in(sights)
  match flagging {
    :the_trouble => trouble
    :one_too_few => trouble.filter(sight => sight != trouble[0])
    :one_too_many => trouble + sights.filter(sight => not sight.is_out())[..1]
    :three_too_many => trouble + sights.filter(sight => not sight.is_out())[..3]
    :everything => sights
    :nothing => []
  }
}

fn play(tab: BrowserTab, turn: Turn, edit model: Model) {
  sights = open_panel(tab)
  flags = choose(sights, turn.flagging)
  proceed(tab)
  for sight in flags { tab.click(css("#{sight.place}")) }

  // The model takes no notice of these.
  for place in tags_on(tab) { tab.click(css("#{place}")) }
  match turn.detour {
    :change_of_mind => for _ in 0..2 { tab.click(css("#b2")) }
    :visit_the_report => for screen in ["Blind spots", "Drill"] { tab.click(screen) }
    :reload_midway => return tab.reload()
    else => {}
  }

  proceed(tab)
  if not flags.is_empty() {
    asked = asked_about(tab, if trouble_in(flags).is_empty() { flags } else { trouble_in(flags) })
    wait(1s)
    match turn.reading {
      :right => answer(tab, asked.value)
      :wrong => answer(tab, if asked.value == asked.high { asked.low } else { asked.high })
      :passed => tab.click("I didn't read it")
    }
  }

  model.add(sights, flags, turn.reading)
  if turn.detour == :reload_after { tab.reload() }
}

fn expect_report(tab: BrowserTab, model: Model) {
  catches = model.caught.size + model.guesses
  tab.click("Blind spots")
  expect only_text(tab, ".report > h2")
    == "From your last {model.panels.with_noun("panel", "panels")}"
  expect tab.texts(css(".totals dd")) == [
    "{catches} of {catches + model.missed.size}",
    "{model.missed.size}",
    "{model.misread} of {model.readings}",
    "{model.false_alarms}",
  ]

  for place in places {
    (missed, caught) =
      (model.missed.count(it => it == place), model.caught.count(it => it == place))
    expect only_text(tab, "#spot-{place} small:first-of-type")
      == if missed + caught == 0 { "not tested" } else { "missed {missed} of {missed + caught}" }
  }

  expect tab.texts(css(".left-out")).map(note => note.cut(' ').0.to_int())
    == if model.guesses == 0 { [] } else { [some(model.guesses)] }
}

// Half the turns are played well, so that the level climbs as well as falls.
fn random_turn(edit rng: Rng) -> Turn {
  detour = Detour.all[rng.below(Detour.all.size)]
  if rng.chance(0.5) {
    return Turn { flagging: :the_trouble, reading: :right, detour }
  }

  flagging = Flagging.all[rng.below(Flagging.all.size)]
  Turn { flagging, reading: Reading.all[rng.below(Reading.all.size)], detour }
}

// A panel takes about a second to read, so this plays seven seeded rounds and not hundreds.
test "the level and the report agree with a plain model" {
  set_time_limit(300s)
  (start, is_plant): (Level, Bool) =
    each((1, false), (3, false), (5, false), (9, false), (10, false), (2, true), (6, true))
  history = History { standing: Standing { level: start } }
  tab = if is_plant { open_plant() } else { open_with(history) }
  if is_plant { save_plant(tab, history) }
  expect_a_round_to_agree(tab, start)
}

test "they agree with it too when gauges are tagged, down to the fewest in service" {
  set_time_limit(300s)
  (start, tags): (Level, Int) = each((3, 2), (7, 7), (4, 8))
  tab = open_plant(lines: lines_with_tags(Place.all[..tags]))
  save_plant(tab, History { standing: Standing { level: start } })
  expect_a_round_to_agree(tab, start)
}

fn expect_a_round_to_agree(tab: BrowserTab, start: Level) {
  var rng = random.new(start), model = Model { level: start }
  for _ in 0..8 {
    play(tab, random_turn(edit rng), edit model)
    expect level(tab) == "Level {model.level}"
    expect tab.count(css(".half-lit")) == Int(model.is_halfway and model.level < 10)
  }

  expect_report(tab, model)
}

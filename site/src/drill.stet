// The drill's state, and each move that the operator or the clock can make in it. A move does
// nothing outside its own phase, so a late or repeated one is harmless.
import random { Rng }
import ./record
import ./rules/amount { Amount }
import ./rules/dealer { deal }
import ./rules/ladder { Conditions }
import ./rules/logbook { Entry, Evidence }
import ./rules/marking { Answer, Marks, Report, askable, mark }
import ./rules/panel { Panel }
import ./rules/place { Place }
import ./rules/round { Round }

pub type Phase =
  | warm_up(tried: Place?)
  | lead_in
  | glance
  | interrupted
  | flagging
  | asking(Place)
  | review(Marks, Answer?)
  | summary

pub var phase = Phase.warm_up(none)
pub var round = new_round()
pub var panel = warm_up_panel()
pub var flags = List<Place>()

// These are fixed when a panel is dealt, so its review shows it as it was seen.
pub var conditions = Conditions { level: 1, is_bare: false }

fn fresh_rng() -> Rng { random.new(Random.below(Int.max_value())) }

fn new_round() -> Round {
  var rng = fresh_rng()
  Round(edit rng)
}

fn warm_up_panel() -> Panel {
  var rng = fresh_rng()
  deal(edit rng, 1, Evidence.of([]))
}

// Each phase's button is where the last one's was. So presses are ignored for a moment after a
// change, or a double click, or a click that just misses the end of a glance, would answer for you.
action settle() {
  restart if running

  await sleep(500ms)
}

fn enter(phase: Phase) {
  @phase = phase
  settle()
}

task keep_time {
  run while @phase is :lead_in | :glance
  restart on @phase

  if @phase == :lead_in {
    await sleep(1200ms)
    enter(:glance)
  } else {
    await sleep(Duration.from_ms(@conditions.glance_ms()))
    enter(:flagging)
  }
}

pub fn start_over() {
  @round = new_round()
  @panel = warm_up_panel()
  enter(:warm_up(none))
}

// A glance that the operator didn't see isn't marked. Nor can it be resumed, since that would be a
// second look, so another panel takes its place.
pub fn interrupt() {
  if @phase is :lead_in | :glance { enter(:interrupted) }
}

task watch_for_hiding {
  loop {
    await Window.wait_for(["visibilitychange"])
    if not Window.is_visible() { interrupt() }
  }
}

// Moves on to the next phase. At the question, that means passing on it.
pub fn proceed() {
  if settle.running { return }
  match @phase {
    :review(_, _) if @round.is_over() => enter(:summary)
    :warm_up(_) | :interrupted | :review(_, _) | :summary => deal_next()
    :glance => enter(:flagging)
    :flagging => submit_flags()
    :asking(_) => answer(none)
    :lead_in => return
  }
}

fn deal_next() {
  if @round.is_over() { @round = new_round() }
  trouble = @round.next_trouble() else panic("the round is over")
  var rng = fresh_rng()
  @panel = deal(edit rng, trouble, record.evidence)
  @conditions = record.conditions
  @flags = []
  enter(:lead_in)

  // On a phone, reading the last review may have scrolled the panel away.
  Window.scroll_into_view("board")
}

pub fn pick(place: Place) {
  if @phase is :warm_up(_) { @phase = :warm_up(place) }
  if @phase != :flagging { return }
  if @flags.has(place) { @flags.retain(other => other != place) } else { @flags.push(place) }
}

// There's no way back from the question, since it hints at which flag was right.
fn submit_flags() {
  var rng = fresh_rng()
  if rng.choice(askable(@panel, @flags)) is some(place) {
    enter(:asking(place))
  } else {
    finish_panel(none)
  }
}

pub fn answer(amount: Amount?) {
  if @phase is :asking(place) { finish_panel(Answer { place, amount }) }
}

fn finish_panel(given: Answer?) {
  entry = Entry {
    conditions: @conditions,
    marks: mark(@panel, Report { flags: @flags, answer: given }),
  }

  @round.record(entry)
  record.add(entry)
  enter(:review(entry.marks, given))
}

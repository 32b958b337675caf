// Runs the session on the page: it keeps the time, and saves each panel that's marked.
import random { Rng }
import ./plant
import ./record
import ./rules/amount { Amount }
import ./rules/logbook { Evidence }
import ./rules/place { Place }
import ./rules/session { Marked, Move, Session }

var session = new_session()

pub live phase = @session.phase
pub live round = @session.round
pub live panel = @session.panel
pub live flags = @session.flags
pub live conditions = @session.conditions
pub live source = @session.source

// The next panel goes by the record of the round in play, or between rounds by the chosen one.
pub live upcoming = @session.upcoming(plant.chosen)
pub live next_conditions = record.conditions_for(@upcoming)
live evidence = Evidence.of(record.logbook_of(@upcoming).entries)

fn fresh_rng() -> Rng { random.new(Random.below(Int.max_value())) }

fn new_session() -> Session {
  var rng = fresh_rng()
  Session(edit rng, plant.chosen)
}

// A new panel is dealt from the saved record, and is shown for the saved level's glance.
fn advance(move: Move) -> Marked? {
  claim Session.make.calls.size == 1
  claim before Session.make(_, given, _, _, _, _) { given == move }
  claim before Session.make(_, _, _, chosen, _, _) { chosen == old plant.chosen }
  claim before Session.make(_, _, _, _, seen, _) { seen == old @evidence }
  claim before Session.make(_, _, _, _, _, next) { next == old @next_conditions }

  var rng = fresh_rng()
  @session.make(move, edit rng, plant.chosen, @evidence, @next_conditions)
}

fn make(move: Move) {
  was = copy @phase
  if take advance(move) is some(marked) { record.add(take marked) }
  if @phase == was or move is :pick(_) { return }
  settle()

  // On a phone, reading the last review may have scrolled the panel away.
  if @phase == :lead_in { Window.scroll_into_view("board") }
}

// Each phase's button is where the last one's was. So presses are ignored for a moment after a
// change, or a double click, or a click that just misses the end of a glance, would answer for you.
action settle() {
  restart if running

  await sleep(500ms)
}

task keep_time {
  run while @phase is :lead_in | :glance
  restart on @phase

  await sleep(if @phase == :lead_in { 1200ms } else { Duration.from_ms(@conditions.glance_ms()) })
  make(:time_up)
}

// The page may have been scrolled since "Get ready", or the window may be turned. One that's too
// small for the panel is left as the operator has it.
task keep_panel_in_view {
  run while @phase == :glance

  loop {
    if Window.matches_media("(width >= 320px) and (height >= 320px)") {
      Window.scroll_into_view("board")
    }

    await Window.wait_for(["resize"])
  }
}

task follow_choice {
  restart on plant.chosen

  make(:follow_choice)
}

task watch_for_hiding {
  loop {
    await Window.wait_for(["visibilitychange"])
    if not Window.is_visible() { interrupt() }
  }
}

pub fn proceed() {
  if not settle.running { make(:proceed) }
}

pub fn interrupt() { make(:look_away) }
pub fn pick(place: Place) { make(:pick(place)) }
pub fn answer(amount: Amount) { make(:answer(amount)) }
pub fn start_over() { make(:start_over) }

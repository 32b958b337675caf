// The drill's state, and each move that the operator or the clock can make in it. A move does
// nothing outside its own phase, so a late or repeated one is harmless.
import random { Rng }
import ./amount { Amount }
import ./dealer { deal }
import ./ladder { Conditions }
import ./logbook { Entry, Evidence }
import ./marking { Answer, Marks, Report, askable, mark }
import ./panel { Panel }
import ./place { Place }
import ./round { Round }

pub type Phase =
  | warm_up(tried: Place?)
  | lead_in
  | glance
  | interrupted
  | flagging
  | asking(Place)
  | review(Marks, Answer?)
  | summary

// `proceed` moves on to the next phase. At the question, that means passing on it.
pub type Move = proceed | time_up | look_away | pick(Place) | answer(Amount) | start_over

// The conditions are fixed when a panel is dealt, so its review shows it as it was seen.
pub type Session {
  pub readonly phase: Phase,
  pub readonly round: Round,
  pub readonly panel: Panel,
  pub readonly flags: List<Place>,
  pub readonly conditions: Conditions,
}

pub fn Session.new(edit rng: Rng) -> Session {
  Session {
    phase: :warm_up(none),
    round: Round(edit rng),
    panel: deal(edit rng, 1, Evidence.of([])),
    flags: [],
    conditions: Conditions { level: 1, is_bare: false },
  }
}

// Returns the entry for the logbook, if this move finishes a panel. `evidence` and `next` are for
// the next panel, if it deals one.
pub fn Session.make(
  edit self,
  move: Move,
  edit rng: Rng,
  evidence: Evidence,
  next: Conditions,
) -> Entry? {
  match (copy @phase, move) {
    (_, :start_over) => self = Session(edit rng)
    (:warm_up(_), :pick(place)) => @phase = :warm_up(place)
    (:review(_, _), :proceed) if @round.is_over() => @phase = :summary
    (:warm_up(_) | :interrupted | :review(_, _) | :summary, :proceed) =>
      @deal_next(edit rng, evidence, next)
    (:lead_in, :time_up) => @phase = :glance
    (:glance, :time_up | :proceed) => @phase = :flagging

    // A glance that the operator didn't see isn't marked. Nor can it be resumed, since that would
    // be a second look, so another panel takes its place.
    (:lead_in | :glance, :look_away) => @phase = :interrupted
    (:flagging, :pick(place)) => @toggle(place)

    // There's no way back from the question, since it hints at which flag was right.
    (:flagging, :proceed) => {
      place = rng.choice(askable(@panel, @flags)) else return @finish_panel(none)
      @phase = :asking(place)
    }
    (:asking(place), :proceed) => return @finish_panel(Answer { place, amount: none })
    (:asking(place), :answer(amount)) => return @finish_panel(Answer { place, amount })
    else => {}
  }

  none
}

fn Session.deal_next(edit self, edit rng: Rng, evidence: Evidence, conditions: Conditions) {
  if @round.is_over() { @round = Round(edit rng) }
  trouble = @round.next_trouble() else panic("the round is over")
  @panel = deal(edit rng, trouble, evidence)
  @conditions = conditions
  @flags = []
  @phase = :lead_in
}

fn Session.toggle(edit self, place: Place) {
  if @flags.has(place) { @flags.retain(other => other != place) } else { @flags.push(place) }
}

fn Session.finish_panel(edit self, given: Answer?) -> Entry {
  entry = Entry {
    conditions: @conditions,
    marks: mark(@panel, Report { flags: @flags, answer: given }),
  }

  @round.record(entry)
  @phase = :review(entry.marks, given)
  entry
}

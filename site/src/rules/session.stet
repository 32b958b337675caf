// The drill's state, and each move that the operator or the clock can make in it. A move does
// nothing outside its own phase, so a late or repeated one is harmless.
import random { Rng }
import ./amount { Amount }
import ./dealer { deal }
import ./ladder { Conditions }
import ./logbook { Entry, Evidence }
import ./marking { Answer, Marks, Report, askable, mark }
import ./panel { Panel }
import ./place { Place }
import ./round { Round }
import ./source { Source }

pub type Phase =
  | warm_up(tried: Place?)
  | lead_in
  | glance
  | interrupted
  | flagging
  | asking(Place)
  | review(Marks, Answer?)
  | summary

// `proceed` moves on to the next phase. At the question, that means passing on it.
// `follow_choice` gives the warm-up the gauges that are now chosen.
pub type Move =
  | proceed
  | time_up
  | look_away
  | pick(Place)
  | answer(Amount)
  | follow_choice
  | start_over

// A panel's entry, on its way to the logbook. Only a move can make one, and it can't be copied or
// dropped, so each is handed over exactly once.
pub unique type Marked { pub readonly entry: Entry, pub readonly source: Source } must finish

pub fn Marked.hand_over(take self) -> Entry {
  claim result == @entry

  Marked { entry, source: _ } = take self
  entry
}

// The conditions are fixed when a panel is dealt, so its review shows it as it was seen.
pub type Session {
  pub readonly phase: Phase,
  pub readonly round: Round,
  pub readonly source: Source,
  pub readonly panel: Panel,
  pub readonly flags: List<Place>,
  pub readonly conditions: Conditions,
}
  claim @source.is_behind(@panel)
  // The panel in play has just the trouble that the round planned for it, if there's room.
  claim if is_in_play(@phase) {
    @round.next_trouble() is some(planned)
      and @source.trouble_for(planned) == @panel.trouble_count()
  }
  claim every i, entry in @round.played { was_clean(entry) == (@round.plan[i] == 0) }
  claim if @phase is :warm_up(_) | :lead_in | :glance { @flags.is_empty() }
  claim every place in @flags { not @panel.is_tagged_at(place) }
  claim if @phase == :summary { @round.is_over() }
  claim if @phase is :asking(place) { askable(@panel, @flags).has(place) }
  // The review shows the marks of this panel and these flags.
  claim if @phase is :review(marks, answer) {
    marks == mark(@panel, Report { flags: @flags, answer })
  }
  claim every pub method { is_fair_step(old self, self) }

spec fn was_clean(entry: Entry) -> Bool {
  not entry.marks.has(:caught) and not entry.marks.has(:missed)
}

spec fn is_in_play(phase: Phase) -> Bool { phase is :lead_in | :glance | :flagging | :asking(_) }

// The only way to a review is through a lead-in, a glance and the flagging, in that order. The
// panel stays the same all the way, and nothing leads back, so each one is shown once and marked
// once.
spec fn is_fair_step(was: Session, now: Session) -> Bool {
  is_same_panel = now.panel == was.panel and now.conditions == was.conditions
  is_same_report = is_same_panel and now.flags == was.flags
  match now.phase {
    :warm_up(_) | :interrupted | :summary => true
    :lead_in => not is_in_play(was.phase) or (was.phase == :lead_in and is_same_panel)
    :glance => was.phase is :lead_in | :glance and is_same_panel
    :flagging => was.phase is :glance | :flagging and is_same_panel
    :asking(_) => (was.phase == :flagging or was.phase == now.phase) and is_same_report
    :review(_, _) =>
      (was.phase is :flagging | :asking(_) or was.phase == now.phase) and is_same_report
  }
}

pub fn Session.new(edit rng: Rng, source: Source) -> Session {
  claim result.phase == :warm_up(none) and result.round.played.is_empty()
  claim result.source == source

  Session {
    phase: :warm_up(none),
    round: Round(edit rng),
    source,
    panel: deal(edit rng, source, 1, Evidence.of([])),
    flags: [],
    conditions: Conditions { level: 1, is_bare: false },
  }
}

// The gauges that the next panel will have. A round keeps those that it began with.
pub fn Session.upcoming(self, chosen: Source) -> Source {
  if @phase is :warm_up(_) | :summary { chosen } else { @source }
}

// Returns the entry for the logbook, if this move finishes a panel. `evidence` and `next` are for
// the next panel, if it deals one.
pub fn Session.make(
  edit self,
  move: Move,
  edit rng: Rng,
  chosen: Source,
  evidence: Evidence,
  next: Conditions,
) -> Marked? {
  spec was = old self
  spec is_unanswered = was.phase == :flagging and was.flags.is_empty() and move == :proceed
  spec is_answered = was.phase is :asking(_) and move is :proceed | :answer(_)

  // There's an entry just when the operator finishes a panel, and it's of what they saw and said.
  claim (result is not none) == (is_unanswered or is_answered)
  claim (result is not none) == (@phase is :review(_, _) and was.phase is not :review(_, _))
  claim if result is some(marked) {
    entry = marked.entry
    report = Report { flags: was.flags, answer: answer_given(was.phase, move) }
    entry.marks == mark(was.panel, report)
      and entry.conditions == was.conditions
      and marked.source == was.source
      and @phase == :review(entry.marks, report.answer)
      and @round.played == was.round.played + [entry]
      and @round.plan == was.round.plan
  }

  claim if move is :pick(place) and was.panel.is_tagged_at(place) { identical(self, was) }

  // Any other pick flags or clears its own gauge, and nothing else touches the flags of a panel in
  // play.
  claim if is_in_play(was.phase) and move != :start_over {
    every place: Place {
      is_picked =
        was.phase == :flagging and move == :pick(place) and not was.panel.is_tagged_at(place)
      @flags.has(place) == (was.flags.has(place) != is_picked)
    }
  }

  // A glance that's looked away from is given up, and only the clock opens one.
  claim if was.phase is :lead_in | :glance and move == :look_away { @phase == :interrupted }
  claim if was.phase == :lead_in { (@phase == :glance) == (move == :time_up) }
  claim if was.phase == :glance { (@phase == :flagging) == (move is :time_up | :proceed) }

  // Otherwise a panel stays in play until it's marked, so no move throws away flags or a miss.
  spec is_given_up = move == :start_over or (move == :look_away and was.phase is :lead_in | :glance)
  claim if is_in_play(was.phase) and result is none and not is_given_up { is_in_play(@phase) }

  // The operator can always go on, once the glance has opened.
  claim if move == :proceed and was.phase != :lead_in { @phase != was.phase }

  // Each panel is freshly dealt from the evidence, and a round's plan is followed to its end.
  claim if @phase == :lead_in and was.phase != :lead_in {
    @conditions == next
      and any deal(_, _, _, given) returned dealt { given == evidence and dealt == @panel }
  }

  claim if result is none and move != :start_over and not was.round.is_over() {
    @round == was.round
  }

  // A round begins with the gauges that are chosen, and keeps them to its end.
  spec is_between_rounds = was.phase is :warm_up(_) | :summary
  spec takes_the_choice = move == :start_over
    or (move == :proceed and is_between_rounds)
    or (move == :follow_choice and was.phase is :warm_up(_))
  claim @source == if takes_the_choice { chosen } else { was.source }

  match (copy @phase, move) {
    (_, :start_over) => self = Session(edit rng, chosen)
    (:warm_up(_), :follow_choice) if chosen != @source => {
      @panel = deal(edit rng, chosen, 1, Evidence.of([]))
      @source = chosen
      @phase = :warm_up(none)
    }
    (_, :pick(place)) if @panel.is_tagged_at(place) => {}
    (:warm_up(_), :pick(place)) => @phase = :warm_up(place)
    (:review(_, _), :proceed) if @round.is_over() => @phase = :summary
    (:warm_up(_) | :interrupted | :review(_, _) | :summary, :proceed) =>
      @deal_next(edit rng, chosen, evidence, next)
    (:lead_in, :time_up) => @phase = :glance
    (:glance, :time_up | :proceed) => @phase = :flagging

    // A glance that the operator didn't see isn't marked. Nor can it be resumed, since that would
    // be a second look, so another panel takes its place.
    (:lead_in | :glance, :look_away) => @phase = :interrupted
    (:flagging, :pick(place)) => @toggle(place)

    // There's no way back from the question, since it hints at which flag was right.
    (:flagging, :proceed) => {
      place = rng.choice(askable(@panel, @flags)) else return @finish_panel(none)
      @phase = :asking(place)
    }
    (:asking(place), :proceed) => return @finish_panel(Answer { place, amount: none })
    (:asking(place), :answer(amount)) => return @finish_panel(Answer { place, amount })
    else => {}
  }

  none
}

spec fn answer_given(phase: Phase, move: Move) -> Answer? {
  match (phase, move) {
    (:asking(place), :answer(amount)) => Answer { place, amount }
    (:asking(place), _) => Answer { place, amount: none }
    else => none
  }
}

pub proof fn some_panels_have_nothing_wrong(session: Session) {
  require session.round.is_over()
  claim session.round.played.size == 8
    and 1 <= session.round.played.count(entry => was_clean(entry)) <= 3
}

pub proof fn a_tagged_gauge_is_passed_over(session: Session, place: Place) {
  require session.panel.is_tagged_at(place)
  claim session.phase != :asking(place)
  claim if session.phase is :review(marks, _) { marks.findings[Int(place)].outcome == :quiet }
}

fn Session.deal_next(
  edit self,
  edit rng: Rng,
  chosen: Source,
  evidence: Evidence,
  conditions: Conditions,
) {
  @source = @upcoming(chosen)
  if @round.is_over() { @round = Round(edit rng) }
  trouble = @round.next_trouble() else panic("the round is over")
  @panel = deal(edit rng, @source, trouble, evidence)
  @conditions = conditions
  @flags = []
  @phase = :lead_in
}

fn Session.toggle(edit self, place: Place) {
  proved require @phase == :flagging and not @panel.is_tagged_at(place)

  if @flags.has(place) { @flags.retain(other => other != place) } else { @flags.push(place) }
}

fn Session.finish_panel(edit self, given: Answer?) -> Marked {
  proved require @phase is :flagging | :asking(_)

  entry = Entry {
    conditions: @conditions,
    marks: mark(@panel, Report { flags: @flags, answer: given }),
  }

  prove every i in 0..12 {
    (entry.marks.findings[i].outcome is :caught | :missed) == @panel.at(Place.all[i]).is_out()
  }

  prove was_clean(entry) == (@panel.trouble_count() == 0)
  @round.record(entry)
  @phase = :review(entry.marks, given)
  Marked { entry, source: @source }
}

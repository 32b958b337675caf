import ./ladder { grade }
import ./samples { plant_with_tags, sample_plant }

fn play(edit session: Session, moves: [Move], chosen: Source = :practice) -> List<Entry> {
  var rng = random.new(3), entries = List<Entry>()
  for move in moves {
    next = Conditions { level: 4, is_bare: false }
    if session.make(move, edit rng, chosen, Evidence.of([]), next) is some(marked) {
      entries.push(marked.hand_over())
    }
  }

  entries
}

fn new_session(seed: Int) -> Session {
  var rng = random.new(seed)
  Session(edit rng, :practice)
}

test "late and repeated moves don't mark a panel again, or change its flags" {
  var session = new_session(1)
  early: List<Move> = [:proceed, :pick(:a2), :answer(0), :time_up, :pick(:a3), :time_up, :time_up]
  flagging: List<Move> = [:pick(:b1), :pick(:c4), :look_away, :pick(:b1), :answer(0), :proceed]
  late: List<Move> = [:pick(:a1), :time_up, :answer(0), :answer(100), :pick(:a1), :time_up]
  [entry] = play(edit session, early + flagging + late) else panic("one panel was played")
  flagged = entry.marks.findings.filter(finding => finding.outcome is :caught | :false_alarm)
  expect flagged.map(finding => finding.place) == [:c4] and entry.conditions.level == 4
}

test "whatever the moves, no more panels are marked than were shown" (
  seed: Int,
  steps: List<(Move, Bool)>,
) {
  var session = new_session(seed), shown = 0, marked = 0
  for (wild, is_wild) in steps + steps + steps {
    was = session.phase
    move = if is_wild { wild } else if was == :lead_in { Move.time_up } else { Move.proceed }
    marked += play(edit session, [move]).size
    if session.phase == :glance and was != :glance { shown += 1 }
    expect marked <= shown
  }
}

test "the warm-up follows the choice, and is left alone if that hasn't changed" {
  var session = new_session(1)
  panel = session.panel
  _ = play(edit session, [:pick(:a1), :follow_choice])
  expect session.panel == panel and session.phase == :warm_up(some(:a1))
  _ = play(edit session, [:follow_choice], chosen: :plant(sample_plant()))
  expect session.panel.at(:a1).instrument.label == "Raw flow" and session.phase == :warm_up(none)
}

test "a round keeps its gauges through a paused glance, and the next takes the choice" {
  var session = new_session(1)
  plant = Source.plant(sample_plant())
  _ = play(edit session, [:proceed, :look_away], chosen: plant)
  for _ in 0..8 {
    _ = play(edit session, [:follow_choice, :proceed, :time_up, :time_up, :proceed])
    expect session.panel.at(:a1).instrument.label == "Raw flow" and session.source == plant
  }

  _ = play(edit session, [:proceed, :follow_choice])
  expect session.phase == :summary and session.source == plant
  _ = play(edit session, [:proceed])
  expect session.source == :practice
}

test "picking a tagged gauge changes nothing, in any phase" {
  var session = new_session(1)
  plant = Source.plant(plant_with_tags([:b2]))
  moves: List<Move> = [
    :follow_choice, :pick(:a1), :proceed, :time_up, :time_up, :pick(:a1), :proceed, :proceed,
  ]
  for move in moves {
    _ = play(edit session, [move], chosen: plant)
    was = copy session
    expect play(edit session, [:pick(:b2)]).is_empty() and session == was
  }

  expect session.phase is :review(_, _)
}

test "however many are tagged, picking every gauge is faulty, and its catches are guesses" (
  seed: u8,
) {
  tagged = Place.all[..each(1, 6, 7, 8)]
  var session = new_session(seed), entries = List<Entry>()
  opening: List<Move> = [:proceed, :time_up, :time_up]
  moves = opening + Place.all.map(place => Move.pick(place)) + [:proceed, :proceed]
  plant = Source.plant(plant_with_tags(tagged))
  for _ in 0..8 { entries += play(edit session, moves, chosen: plant) }
  evidence = Evidence.of(entries)
  expect entries.size == 8 and entries.all(entry => grade(entry.marks) == :faulty)
  expect evidence.guess_count() == evidence.count(:caught) and evidence.count(:caught) >= 5
  expect evidence.findings.all(it => (it.outcome == :quiet) == tagged.has(it.place))
}

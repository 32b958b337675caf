// The level, and how the round has gone so far.
import ../drill
import ../record
import ../rules/ladder { grade, top_level }
import ../rules/round { panels_in_round }
import ../words { seconds }

pub view Status() {
  standing = record.logbook_of(drill.upcoming).standing
  played = drill.round.played

  <div class="status-strip">
    <div class="caption">
      <b class="level">"Level {standing.level}"</b>
      <span>"{seconds(drill.next_conditions.glance_ms())} a glance"</span>
    </div>
    <div class="lamps" aria-hidden="true">
      for rung in 1..=top_level {
        <i
          class="rung"
          class.lit={rung <= standing.level}
          class.half-lit={rung == standing.level + 1 and standing.is_halfway}
        ></i>
      }
    </div>
    if drill.phase is not :warm_up(_) {
      <div class="caption">
        <span class="progress">"Panel {panel_number()} of {panels_in_round}"</span>
        <div class="pips" aria-hidden="true">
          for index in 0..panels_in_round {
            <i class="pip" data-grade={played.get(index).map(entry => grade(entry.marks).name)}></i>
          }
        </div>
      </div>
    }
  </div>
}

fn panel_number() -> Int {
  drill.round.played.size + (if drill.phase is :review(_, _) | :summary { 0 } else { 1 })
}

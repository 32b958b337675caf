// What the operator got right and wrong on the panel that's just been marked.
import ../drill
import ../rules/marking { Marks, Outcome }
import ../words { state_of }

pub view Review(marks: Marks) {
  <h2>{headline(marks)}</h2>
  <ul class="findings">
    for outcome in [Outcome.missed, :caught, :false_alarm] {
      for finding in marks.findings key finding.place {
        if finding.outcome != outcome { continue }
        <li data-outcome={outcome.name}>
          <b>"{outcome_label(outcome)}: {finding.instrument.label}"</b>
          " read {state_of(drill.panel.at(finding.place))}."
        </li>
      }
    }
  </ul>
}

table outcome_label(outcome: Outcome) -> Str {
  :caught      => "Caught"
  :missed      => "Missed"
  :false_alarm => "False alarm"
  :quiet       => "In range"
}

fn headline(marks: Marks) -> Text {
  (missed, false_alarms) = (marks.count(:missed), marks.count(:false_alarm))
  misses = missed.with_noun("miss", "misses")
  alarms = false_alarms.with_noun("false alarm", "false alarms")
  if missed > 0 and false_alarms > 0 { return "{misses} and {alarms}" }
  if missed > 0 { return misses }
  if false_alarms > 0 { return alarms }
  if marks.has(:caught) { "Nothing got past you" } else { "Right, nothing was wrong" }
}

// What the operator got right and wrong on the panel that's just been marked.
import ../drill
import ../record
import ../rules/ladder { Conditions }
import ../rules/marking { Answer, Marks, Outcome }
import ../rules/reading { Verdict }
import ../words { headline, level_news, state_of, verdict_on, working }
import ./callout { callout_for }
import ./dial { Dial }

pub view Review(marks: Marks, answer: Answer?) {
  <h2>{headline(marks)}</h2>
  <p class="level-news">
    if record.latest_step is some((was, now)) {
      {level_news(was.level, Conditions { ..record.conditions, level: now.level }, now.is_halfway)}
    } else {
      "This panel doesn't count, since a new face or scale has restarted the plant's record."
    }
  </p>
  <ul class="findings">
    for outcome in [Outcome.missed, :caught, :false_alarm] {
      for finding in marks.findings key finding.place {
        if finding.outcome != outcome { continue }
        gauge = drill.panel.at(finding.place)
        <li data-outcome={outcome.name}>
          <b>"{callout_for(outcome).label}: {gauge.instrument.label}"</b>
          " read {state_of(gauge)}."
        </li>
      }
    }
  </ul>
  if answer is some(given) and marks.check is some(check) {
    <Lesson answer={given} verdict={check.verdict}/>
  }
}

view Lesson(answer: Answer, verdict: Verdict) {
  gauge = drill.panel.at(answer.place)
  ghost = if verdict is :misread(_) { answer.amount } else { none }

  <div class="lesson" class.is-right={verdict == :right}>
    <div class="close-up">
      <Dial gauge={gauge} guide={drill.conditions.guide()} has_needle={true} ghost={ghost}/>
    </div>
    <div>
      <h3>"{gauge.instrument.label}: {verdict_label(verdict)}"</h3>
      <p>"{working(gauge)} {verdict_on(gauge, answer.amount, verdict)}"</p>
    </div>
  </div>
}

fn verdict_label(verdict: Verdict) -> Str {
  match verdict {
    :right => "read correctly"
    :misread(_) => "misread"
    :unread => "not read"
  }
}

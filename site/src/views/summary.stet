// The end of a round: its totals, and each of its panels in miniature.
import ../drill
import ../rules/logbook { Entry, Evidence }
import ../words { headline, seconds }
import ./totals { Totals }

pub view Summary() {
  <section class="summary" aria-label="This round">
    <Totals evidence={Evidence.of(drill.round.played)}/>
    <ol>
      for index, entry in drill.round.played key index {
        <Miniature number={index + 1} entry={entry}/>
      }
    </ol>
  </section>
}

view Miniature(number: Int, entry: Entry) {
  <li>
    <small>
      "Panel {number}"<span class="wide-only">" · {seconds(entry.conditions.glance_ms())}"</span>
    </small>
    <div class="miniature" aria-hidden="true">
      for finding in entry.marks.findings key finding.place {
        is_misread = entry.marks.check is some(check)
          and check.instrument == finding.instrument
          and check.verdict is :misread(_)
        <i data-outcome={finding.outcome.name} class.misread={is_misread}></i>
      }
    </div>
    <span class="verdict">{headline(entry.marks)}</span>
  </li>
}

// The four figures that sum up some panels. None of them is ever added to another.
import ../rules/logbook { Evidence }

pub view Totals(evidence: Evidence) {
  (noticing, reading) = (evidence.all_noticing(), evidence.all_reading())

  <dl class="totals">
    <div class="caught">
      <dt>"Caught"</dt><dd>"{noticing.successes}"<small>" of {noticing.chances()}"</small></dd>
    </div>
    <div class="missed"><dt>"Never noticed"</dt><dd>"{noticing.lapses}"</dd></div>
    <div class="misread">
      <dt>"Misread"</dt><dd>"{reading.lapses}"<small>" of {reading.chances()}"</small></dd>
    </div>
    <div class="false-alarm"><dt>"False alarms"</dt><dd>"{evidence.count(:false_alarm)}"</dd></div>
  </dl>
}

// How well each kind of scale has been read, beside a picture of its ticks.
import ../rules/instrument { Scale }
import ../rules/logbook { Evidence }

pub view ScaleList(evidence: Evidence) {
  <ul class="scales">
    for scale in Scale.all {
      tally = evidence.reading_on(scale)
      miscounts = evidence.miscounts_on(scale)
      <li id="scale-{scale.name}">
        <Ruler scale={scale}/>
        <div>
          <b>{scale.label}</b>" "<small>"({scale.examples})"</small>
          <div class="bar" class.tested={tally.chances() > 0}>
            <div style.width="{tally.lapse_percent() else 0}%"></div>
          </div>
          <p>
            if tally.chances() == 0 {
              "Not tested yet"
            } else {
              "Misread {tally.lapses} of {tally.chances()}"
            }
            if miscounts > 0 { ", {miscounts} by mistaking a tick's worth" }
          </p>
        </div>
      </li>
    }
  </ul>
}

table sample_step(scale: Scale) -> Int {
  :ones     => 1
  :twos     => 2
  :fives    => 5
  :quarters => 25
}

// One span of the scale, with the values that a dial leaves out written in faintly.
view Ruler(scale: Scale) {
  <svg viewBox="0 0 130 56" aria-hidden="true">
    for tick in 0..=scale.span {
      x = 15 + tick * 100 / scale.span
      is_numeral = tick == 0 or tick == scale.span
      <g class.numeral={is_numeral}>
        <line x1={x} x2={x} y1="10" y2={if is_numeral { 29 } else { 22 }}/>
        <text x={x} y="45">"{tick * sample_step(scale)}"</text>
      </g>
    }
  </svg>
}

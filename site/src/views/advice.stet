// The operator's weaknesses, in words.
import ../record
import ../rules/weakness { weakest_instrument, weakest_place, weakest_scale, weakest_zone }

pub view Advice() {
  live place = weakest_place(record.evidence)
  live zone = weakest_zone(record.evidence)
  live instrument = weakest_instrument(record.evidence)
  live scale = weakest_scale(record.evidence)

  <ul class="advice">
    if @place is some(weak) {
      <li>
        <b>"Look at the {weak.subject.label}."</b>
        " You missed trouble there {weak.tally.lapses} times in {weak.tally.chances()}."
      </li>
    } else if @zone is some(weak) {
      <li>
        <b>"Look at the {weak.subject.label.lower_ascii()} of the panel."</b>
        " You missed trouble there {weak.tally.lapses} times in {weak.tally.chances()}."
      </li>
    }
    if @instrument is some(weak) {
      <li>
        <b>"Watch the {weak.subject.label} dial."</b>
        " You missed it {weak.tally.lapses} times in {weak.tally.chances()}."
      </li>
    }
    if @scale is some(weak) {
      <li class="scale">
        <b>"{weak.subject.label} trip you up."</b>
        " You misread them {weak.tally.lapses} times in {weak.tally.chances()}."
      </li>
    }
    if @place is none and @zone is none and @instrument is none and @scale is none {
      <li class="clear">
        <b>"No blind spot stands out yet."</b>
        " It takes three or more slips in one place, zone, dial or scale, at a rate well above that of the rest."
      </li>
    }
  </ul>
}

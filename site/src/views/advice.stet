// The operator's weaknesses, in words.
import ../plant
import ../record
import ../rules/logbook { Evidence }
import ../rules/source { Source }
import ../rules/weakness { places_to_watch, weakest_instrument, weakest_scale, weakest_zone }

pub view Advice(source: Source) {
  live evidence = Evidence.of(record.logbook_of(source).entries)

  // A round that's just ended may have older tags than those that are saved.
  live latest: Source = if source != :practice and plant.in_use is some(now) {
    :plant(now)
  } else {
    source
  }

  live places = places_to_watch(@evidence, @latest)
  live zone = weakest_zone(@evidence)

  // A plant's place and dial are one, so the line about the place covers both.
  live instrument = if source == :practice { weakest_instrument(@evidence) } else { none }
  live scale = weakest_scale(@evidence)

  <ul class="advice">
    for weak in @places key weak.subject {
      tag = if @latest.is_tagged_at(weak.subject) { ", out of service" } else { "" }
      name = source.name_at(weak.subject).map(it => " ({it}{tag})") else ""
      <li>
        <b>"Look at the {weak.subject.label}{name}."</b>
        " You missed trouble there {weak.tally.lapses} times in {weak.tally.chances()}."
      </li>
    }
    if @places.is_empty() and @zone is some(weak) {
      <li>
        <b>"Look at the {weak.subject.label.lower_ascii()} of the panel."</b>
        " You missed trouble there {weak.tally.lapses} times in {weak.tally.chances()}."
      </li>
    }
    if @instrument is some(weak) {
      <li>
        <b>"Watch the {weak.subject.label} dial."</b>
        " You missed it {weak.tally.lapses} times in {weak.tally.chances()}."
      </li>
    }
    if @scale is some(weak) {
      <li class="scale">
        <b>"{weak.subject.label} trip you up."</b>
        " You misread them {weak.tally.lapses} times in {weak.tally.chances()}."
      </li>
    }
    if @places.is_empty() and @zone is none and @instrument is none and @scale is none {
      <li class="clear">
        <b>"No blind spot stands out yet."</b>
        " It takes three or more slips in one place, zone, dial or scale, at a rate well above that of the rest."
      </li>
    }
  </ul>
}

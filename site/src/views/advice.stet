// The operator's weaknesses, in words.
import ../plant
import ../record
import ../rules/advice { Tip, advise }
import ../rules/logbook { Evidence }
import ../rules/source { Source }
import ../rules/tally { Tally }

pub view Advice(source: Source) {
  live evidence = Evidence.of(record.logbook_of(source).entries)
  live tips = advise(@evidence, source, plant.in_use)

  <ul class="advice">
    for index, tip in @tips key index {
      (lead, detail) = wording(tip)
      <li class.scale={tip is :scale(_)} class.clear={tip == :nothing_stands_out}>
        <b>{lead}</b>
        " {detail}"
      </li>
    }
  </ul>
}

fn wording(tip: Tip) -> (Text, Text) {
  match tip {
    :place(weak, name, is_tagged) => {
      tag = if is_tagged { ", out of service" } else { "" }
      gauge = name.map(it => " ({it}{tag})") else ""
      look_at("{weak.subject.label}{gauge}", weak.tally)
    }
    :zone(weak) => look_at("{weak.subject.label.lower_ascii()} of the panel", weak.tally)
    :dial(weak) => ("Watch the {weak.subject.label} dial.", "You missed it {times(weak.tally)}.")
    :scale(weak) => ("{weak.subject.label} trip you up.", "You misread them {times(weak.tally)}.")
    :nothing_stands_out => (
      "No blind spot stands out yet.",
      "It takes three or more slips in one place, zone, dial or scale, at a rate well above that of the rest.",
    )
  }
}

fn look_at(spot: Str, tally: Tally) -> (Text, Text) {
  ("Look at the {spot}.", "You missed trouble there {times(tally)}.")
}

fn times(tally: Tally) -> Text { "{tally.lapses} times in {tally.chances()}" }

// The steel panel that the gauges are mounted on, as it looks in each phase of the drill.
import unicode
import widgets/shortcuts { KeyCaps }
import ../drill
import ../keys { key_for }
import ../record
import ../rules/draft { Draft }
import ../rules/gauge { Gauge, fair_gauges }
import ../rules/instrument { Instrument }
import ../rules/ladder { Guide }
import ../rules/place { Place }
import ../rules/setup { check }
import ./callout { Callout, callout_for }
import ./dial { Dial }

fn callout_at(place: Place) -> Callout? {
  match drill.phase {
    :warm_up(some(tried)) if tried == place => if drill.panel.at(place).is_out() {
      :caught
    } else {
      :in_range
    }
    :flagging if drill.flags.has(place) => :flagged
    :asking(asked) if asked == place => :asked
    :asking(_) if drill.flags.has(place) => :flagged
    :review(marks, _) => {
      outcome = marks.findings[Int(place)].outcome
      if outcome == :quiet { none } else { callout_for(outcome) }
    }
    else => none
  }
}

pub view Board() {
  <div id="board" class="board" role="group" aria-label="Panel">
    for place in Place.all { <Mount place={place}/> }
    if drill.phase == :glance {
      <div class="fuse" style.animation-duration="{drill.conditions.glance_ms()}ms"></div>
    }
    <div class="shutter" class.closed={drill.phase is :lead_in | :interrupted} aria-hidden="true">
      <span>
        if drill.phase == :interrupted { "Paused" } else { "Eyes on the panel" }
      </span>
    </div>
  </div>
}

view Mount(place: Place) {
  live gauge = drill.panel.at(place)
  live callout = callout_at(place)
  live has_needle = drill.phase is :warm_up(_) | :glance | :review(_, _)
  live is_warm_up = drill.phase is :warm_up(_)
  live guide = if @is_warm_up { record.conditions.guide() } else { drill.conditions.guide() }
  live is_flagging = drill.phase == :flagging

  // A click on a disabled button would take the focus away, and Enter would then do nothing.
  if @gauge.instrument.is_tagged {
    <div class="mount" id={place.name} on.mousedown={event.prevent_default()}>
      <DialWindow gauge={@gauge} guide={@guide} has_needle={@has_needle}/>
      <Plate instrument={@gauge.instrument}/>
    </div>
    return
  }

  <button
    class="mount plain"
    id={place.name}
    data-callout={@callout?.name}
    disabled={not (@is_flagging or @is_warm_up)}
    aria-pressed={if @is_flagging { some(drill.flags.has(place)) } else { none }}
    on.click={drill.pick(place)}
  >
    <DialWindow gauge={@gauge} guide={@guide} has_needle={@has_needle}/>
    <Plate instrument={@gauge.instrument}/>
    if @is_flagging {
      <span class="key keyboard-only"><KeyCaps keys={key_for(place)}/></span>
    }
    if @callout is some(callout) { <span class="callout">{callout.label}</span> }
  </button>
}

// The panel that the form would make, with every needle in range.
pub view Preview(drafts: [Draft]) {
  <div class="board" role="group" aria-label="Preview">
    for place in Place.all {
      <div class="mount" id="preview-{place.name}">
        if calm_gauge(drafts, place) is some(gauge) {
          <DialWindow gauge={gauge} guide={:band} has_needle={true}/>
          <Plate instrument={gauge.instrument}/>
        } else {
          <span class="gap">"Needs mending"</span>
        }
      </div>
    }
  </div>
}

fn calm_gauge(drafts: [Draft], place: Place) -> Gauge? {
  instrument = check(drafts, place) catch _ { return none }
  calm = fair_gauges(instrument, false)
  calm[calm.size / 2]
}

view DialWindow(gauge: Gauge, guide: Guide, has_needle: Bool) {
  is_tagged = gauge.instrument.is_tagged

  <span class="window">
    <Dial gauge={gauge} guide={guide} has_needle={has_needle and not is_tagged}/>
    if is_tagged { <span class="service-tag">"Out of service"</span> }
  </span>
}

// board.css makes long words smaller, so that they take no room from the dial.
view Plate(instrument: Instrument) {
  <span class="plate">
    <span class="name"><span style.--ems={ems_in(instrument.label)}>{instrument.label}</span></span>
    <span class="limits">
      <b style.--ems={ems_in(instrument.limits())}>{instrument.limits()}</b>" "
      <span class="unit" style.--ems={ems_in(instrument.unit)}>{instrument.unit}</span>
    </span>
  </span>
}

// About how wide some words are. If they turn out wider, they wrap.
fn ems_in(words: Str) -> F64 {
  var hundredths = 0
  for letter in words.chars {
    hundredths += match letter {
      ' ' | '.' | '-' | '/' | 'I' | 'f' | 'i' | 'j' | 'l' | 'r' | 't' => 30
      'M' | 'W' | 'm' | 'w' | '@' | '%' => 100
      'A'..='Z' => 72
      '!'..='~' | '–' => 56
      _ if unicode.char_width(letter) == 2 => 125
      else => if unicode.is_upper(letter) { 100 } else { 75 }
    }
  }

  F64(max(hundredths, 1)) / 100.0
}

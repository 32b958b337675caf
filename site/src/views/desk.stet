// The column beside the panel, which says what's happening and has the button that moves on.
import notices { Notices }
import ../drill
import ../plant
import ../record
import ../rules/place { Place }
import ../screens
import ../words { guide_hint, level_journey, seconds, state_of }
import ./advice { Advice }
import ./question { Question }
import ./review { Review }
import ./status { Status }
import ./warnings { BrokenSetup, LostRecord }

pub view Desk(on.open_report) {
  <section class="desk" aria-label="Instructions">
    <LostRecord source={drill.upcoming}/>
    <BrokenSetup/>
    // Stet would put its notices over the foot of the window, as it does on the other screens. They
    // come back from there only to a view that's new.
    if screens.shows_drill {
      <Notices class="notices alert warning"/>
      <Notices status class="notices alert warning"/>
    }
    <Status/>
    match drill.phase {
      :warm_up(tried) => <Welcome tried={tried}/>
      :lead_in | :glance => <Glance/>
      :interrupted => <Interrupted/>
      :flagging => <Flagging/>
      :asking(place) => <Question gauge={drill.panel.at(place)}/>
      :review(marks, answer) => {
        <Review marks={marks} answer={answer}/>
        <Proceed label={if drill.round.is_over() { "Finish the round" } else { "Next panel" }}/>
      }
      :summary => <RoundOver on.open_report={on.open_report()}/>
    }
  </section>
}

// The focus would scroll the page to the button, so in a glance keys.stet hears its keys instead.
view Proceed(label: Str) {
  <div class="dock">
    <button
      id="proceed"
      class="primary proceed"
      autofocus={screens.shows_drill and drill.phase != :glance}
      on.click={drill.proceed()}
    >
      {label}
    </button>
  </div>
}

view Welcome(tried: Place?) {
  <h2>"One bad reading among a dozen"</h2>
  <p class="try-it" role="status">
    if tried is some(place) {
      gauge = drill.panel.at(place)
      <b>
        if gauge.is_out() { "That's the one. " } else { "Not that one. " }
      </b>
      "{gauge.instrument.label} reads {state_of(gauge)}."
    } else {
      <b>"Warm up, with no clock. "</b>
      "One gauge on this panel is out of range. Can you pick it?"
    }
  </p>
  <p>
    "Each panel shows for a few seconds. Then you say which gauges were outside the limits printed under them, and what one of them read."
  </p>
  <p class="muted">"The drill learns what you overlook, and puts the trouble there."</p>
  <Options/>
  <Proceed label="Start a round"/>
}

view Options() {
  <div class="options">
    if plant.in_use is not none {
      <div class="choice" role="radiogroup" aria-label="Panel to drill on">
        <Choice label="Practice panel" is_plant={false}/>
        <Choice label="My plant" is_plant={true}/>
      </div>
    }
    <BareDials/>
  </div>
}

view Choice(label: Str, is_plant: Bool) {
  <label class="option">
    <input
      type="radio"
      name="panel"
      checked={(plant.chosen != :practice) == is_plant}
      on.change={plant.choose(is_plant)}
    />
    {label}
  </label>
}

view BareDials() {
  <label class="option">
    <input
      type="checkbox"
      role="switch"
      aria-label="Bare dials"
      checked={record.conditions.is_bare}
      on.change={record.choose_bare_dials(checked)}
    />
    <span>"Bare dials"<small>"Printed limits only, and twice the time."</small></span>
  </label>
}

view Interrupted() {
  <h2>"You looked away"</h2>
  <p>"That panel doesn't count. A fresh one will take its place."</p>
  <Proceed label="Carry on"/>
}

view Glance() {
  is_open = drill.phase == :glance
  glance_ms = drill.conditions.glance_ms()

  <h2>
    if is_open { "Scan the panel" } else { "Get ready" }
  </h2>
  <p>"You have {seconds(glance_ms)}. Find anything that's out of range, and read it."</p>
  <p class="muted">{guide_hint(drill.conditions.guide())}</p>
  if is_open {
    <Countdown glance_ms={glance_ms}/>
    <Proceed label="I've seen enough"/>
  }
}

view Countdown(glance_ms: Int) {
  var left_ms = glance_ms

  task count {
    while @left_ms > 0 {
      await sleep(500ms)
      @left_ms -= 500
    }
  }

  <p class="countdown" role="timer">"{@left_ms.ceil_div(1000)}"</p>
}

view Flagging() {
  count = drill.flags.size

  <h2>"Which were out of range?"</h2>
  <p>
    "Pick them on the panel. Some panels have nothing wrong, and a false alarm costs as much as a miss."
  </p>
  <p class="muted keyboard-only">"Or press the letters on the gauges, and then Enter."</p>
  <Proceed
    label={
      if count == 0 { "Nothing was wrong" } else { "Report {count.with_noun("gauge", "gauges")}" }
    }
  />
}

view RoundOver(on.open_report) {
  first = drill.round.played.first() else return
  reached = record.conditions_for(drill.source).level

  <h2>"Round complete"</h2>
  if record.is_restarted(drill.source) {
    <p class="journey">
      "A new face or scale has restarted the plant's record, so this round isn't in it."
    </p>
  } else {
    <p class="journey">{level_journey(first.conditions.level, reached, record.conditions)}</p>
    <Advice source={drill.source}/>
  }
  <p><button class="link" on.click={on.open_report()}>"See the map of your blind spots"</button></p>
  <Options/>
  <Proceed label="Start another round"/>
}

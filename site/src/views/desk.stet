// The column beside the panel, which says what's happening and has the button that moves on.
import ../drill
import ../record
import ../words { level_journey, seconds }
import ./question { Question }
import ./review { Review }
import ./status { Status }

pub view Desk() {
  <section class="desk" aria-label="Instructions">
    <Status/>
    match drill.phase {
      :warm_up => <Welcome/>
      :lead_in | :glance => <Glance/>
      :flagging => <Flagging/>
      :asking(place) => <Question gauge={drill.panel.at(place)}/>
      :review(marks, answer) => {
        <Review marks={marks} answer={answer}/>
        <Proceed label={if drill.round.is_over() { "Finish the round" } else { "Next panel" }}/>
      }
      :summary => <RoundOver/>
    }
  </section>
}

view Proceed(label: Str) {
  <button class="primary proceed" autofocus on.click={drill.proceed()}>{label}</button>
}

view Welcome() {
  <h2>"One bad reading among a dozen"</h2>
  <p>
    "You get {seconds(record.conditions.glance_ms())} with each panel. Then the needles go, and you say which were outside the limits printed under them."
  </p>
  <Proceed label="Start a round"/>
}

view Glance() {
  is_open = drill.phase == :glance
  glance_ms = drill.conditions.glance_ms()

  <h2>
    if is_open { "Scan the panel" } else { "Get ready" }
  </h2>
  <p>"You have {seconds(glance_ms)}. Find anything that's out of range, and read it."</p>
  if is_open { <Proceed label="I've seen enough"/> }
}

view Flagging() {
  count = drill.flags.size

  <h2>"Which were out of range?"</h2>
  <p>
    "Pick them on the panel. Some panels have nothing wrong, and a false alarm costs as much as a miss."
  </p>
  <Proceed
    label={
      if count == 0 { "Nothing was wrong" } else { "Report {count.with_noun("gauge", "gauges")}" }
    }
  />
}

view RoundOver() {
  first = drill.round.played.first() else return

  <h2>"Round complete"</h2>
  <p class="journey">{level_journey(first.conditions.level, record.conditions)}</p>
  <Proceed label="Start another round"/>
}

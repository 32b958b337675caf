// What the drill has learned about the operator.
import widgets/dialog
import ../drill
import ../plant
import ../record
import ./advice { Advice }
import ./dial_table { DialTable }
import ./level_chart { LevelChart }
import ./places { PlaceMap }
import ./scales { ScaleList }
import ./totals { Totals }
import ./warnings { BrokenSetup, LostRecord }

pub view BlindSpots(on.practice) {
  <div class="report">
    <LostRecord source={plant.chosen}/>
    <BrokenSetup/>
    <p class="whose">"Your record on: "<b>{plant.chosen.label()}</b></p>
    if record.entries.is_empty() {
      <section class="nothing-yet">
        <h2>"Nothing to show yet"</h2>
        <p>
          "Scan a few panels, and this page will map the corners, dials and scales that you overlook."
        </p>
        <button class="primary" on.click={on.practice()}>"Go to the drill"</button>
      </section>
    } else {
      <Findings/>
    }
    if record.has_panels {
      <footer>
        <span class="muted">"Your record is kept only in this browser."</span>
        <button on.click={ask_to_erase()}>"Erase my record"</button>
      </footer>
    }
  </div>
}

view Findings() {
  evidence = record.evidence
  unread = evidence.unread_count()
  guesses = evidence.guess_count()

  <h2>"From your last {record.entries.size.with_noun("panel", "panels")}"</h2>
  <Totals evidence={evidence}/>
  if guesses > 0 {
    <p class="left-out muted">
      "{guesses.with_noun("catch was", "catches were")} left out of the advice, the map and the dial table."
      " On a panel with three or more false alarms, a catch is only a guess."
    </p>
  }
  <Advice source={plant.chosen}/>
  <div class="pair">
    <section>
      <h3>"Where trouble gets past you"</h3>
      <p>"The share of bad readings that you never noticed, at each place on the panel."</p>
      <PlaceMap source={plant.chosen} evidence={evidence}/>
    </section>
    <section>
      <h3>"Scales that you misread"</h3>
      <p class="about-scales">
        "Only gauges that you flagged are counted here."
        if unread > 0 { " You passed on {unread} more." }
      </p>
      <ScaleList evidence={evidence}/>
    </section>
  </div>
  <section>
    <h3>"Your level, panel by panel"</h3>
    <p>"Two good catches shorten the glance. A miss or a false alarm lengthens it."</p>
    <LevelChart entries={record.entries}/>
  </section>
  <section>
    <h3>"Dial by dial"</h3>
    <p class="narrow-only">"Scroll the table sideways for more."</p>
    <DialTable source={plant.chosen} evidence={evidence}/>
  </section>
}

action ask_to_erase() {
  skip if running

  detail = "This erases both records, the practice panel's and My plant's. You'll go back to level 1, and the drill will forget your blind spots. Your plant's setup and your choice of panel are kept."
  if await dialog.confirm(
    "Erase your record?",
    detail: detail,
    accept: "Erase",
    is_destructive: true,
  ) {
    record.erase()
    drill.start_over()
  }
}

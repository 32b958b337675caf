// Where the operator sets up the plant's own twelve gauges.
import widgets/dialog
import ../form
import ../plant
import ../record
import ../rules/place { Place }
import ../rules/setup { Refusal, least_in_service }
import ../words { title_of }
import ./board { Preview }
import ./gauge_fields { GaugeFields }
import ./transfer { Transfer }
import ./warnings { BrokenSetup }

pub view MyPlant() {
  var has_saved = false

  action save() {
    skip if running

    @has_saved = false
    setup = form.submit() else return
    if not record.save_setup(setup) {
      if not await dialog.confirm(
        "Restart the plant's record?",
        detail: "A gauge has a new face or scale. Saving it takes My plant back to level 1, and forgets its panels. The practice panel keeps its record.",
        accept: "Save and restart",
        is_destructive: true,
      ) {
        return
      }

      record.restart_with(setup)
    }

    form.follow_saved()
    @has_saved = true
  }

  <div class="my-plant">
    <section class="about">
      <BrokenSetup/>
      <h2>"Drill on your own panel"</h2>
      <p>
        "Give each place the gauge that it has at your plant. A tick is worth 1, 2, 2.5 or 5 times a power of ten, and a scale ends at a numeral, 10 to 30 ticks along. Leave a limit empty if the gauge has only one."
      </p>
      <Transfer/>
    </section>
    <div class="preview"><Preview drafts={form.drafts}/></div>
    <form on.submit={save()}>
      for place in Place.all { <GaugeFields place={place}/> }
      <footer>
        <button class="primary">"Save"</button>
        <p class="save-status" role="status">
          if form.has_changes {
            "These changes aren't saved."
          } else if plant.did_last_write_fail {
            "This browser couldn't save the setup, so it lasts only until the page is closed."
          } else if @has_saved {
            "Saved."
          }
        </p>
      </footer>
      if form.refusal is some(refusal) { <Reasons refusal={refusal}/> }
    </form>
  </div>
}

view Reasons(refusal: Refusal) {
  until = if refusal.problems.is_empty() { "" } else { " until these gauges are mended" }

  <div id="refusal" class="alert danger" role="alert">
    <b>"This setup can't be used{until}."</b>
    <ul>
      if refusal.has_too_many_tags {
        <li>
          <b>"Too many are out of service."</b>
          " At least {least_in_service} must stay in service, or the drill can't tell a good scan from flagging them all."
        </li>
      }
      for problem in refusal.problems key problem.place {
        <li><b>"{title_of(problem.place)}:"</b>" {problem.reason}"</li>
      }
    </ul>
  </div>
}

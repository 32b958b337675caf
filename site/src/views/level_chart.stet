// The level that each recent panel was played at, colored by how it went.
import widgets/list_keys
import ../rules/ladder { grade, top_level }
import ../rules/logbook { Entry }
import ../words { headline, seconds }

fn describe(entry: Entry) -> Text {
  glance = seconds(entry.conditions.glance_ms())
  "Level {entry.conditions.level}, {glance}: {headline(entry.marks)}"
}

pub view LevelChart(entries: [Entry]) {
  var picked: Size? = none

  // Tab stops only at the latest bar, and the arrows lead from there to the rest.
  fn move_focus(from: Size, event: KeyEvent) {
    move = list_keys.move_for(event.key, :row) else return
    to = list_keys.item_after(move, from, entries.size, :stop, _ => true) else return
    event.prevent_default()
    Window.focus("bar-{to}")
  }

  <div class="chart">
    <div class="axis" aria-hidden="true">
      <span>"Level {top_level}"</span><span>"Level {top_level / 2}"</span>
    </div>
    <ol aria-label="Panels, oldest first">
      for index, entry in entries key index {
        <li
          id="bar-{index}"
          tabindex={if index == entries.size - 1 { 0 } else { -1 }}
          aria-label={describe(entry)}
          class.picked={@picked == index}
          data-grade={grade(entry.marks).name}
          style.height="{entry.conditions.level * 100 / top_level}%"
          on.pointerenter={@picked = index}
          on.focus={@picked = index}
          on.keydown={move_focus(index, event)}
        ></li>
      }
    </ol>
  </div>
  <p class="bar-details">
    if @picked is some(index) and entries.get(index) is some(entry) {
      {describe(entry)}
    } else {
      "Point at a bar for its details, or tab to the chart and use the arrows."
    }
  </p>
  <p class="legend">
    <span data-grade="sharp">"All correct"</span>
    <span data-grade="noticed">"Caught, but misread or not read"</span>
    <span data-grade="faulty">"A miss or a false alarm"</span>
  </p>
}

// The level that each recent panel was played at, colored by how it went.
import ../rules/ladder { grade, top_level }
import ../rules/logbook { Entry }
import ../words { headline, seconds }

pub view LevelChart(entries: [Entry]) {
  <div class="chart">
    <div class="axis" aria-hidden="true">
      <span>"Level {top_level}"</span><span>"Level {top_level / 2}"</span>
    </div>
    <ol aria-label="Panels, oldest first">
      for index, entry in entries key index {
        label = "Level {entry.conditions.level}, {seconds(entry.conditions.glance_ms())}: {headline(entry.marks)}"
        <li
          title={label}
          aria-label={label}
          data-grade={grade(entry.marks).name}
          style.height="{entry.conditions.level * 100 / top_level}%"
        ></li>
      }
    </ol>
  </div>
  <p class="legend">
    <span data-grade="sharp">"All correct"</span>
    <span data-grade="noticed">"Caught, but misread or not read"</span>
    <span data-grade="faulty">"A miss or a false alarm"</span>
  </p>
}

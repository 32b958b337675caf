import random
import ./rules/dealer { deal }
import ./rules/logbook { Evidence }
import ./rules/panel { Panel }
import ./views/board { Board }

fn sample_panel() -> Panel {
  var rng = random.new(3)
  deal(edit rng, 1, Evidence.of([]))
}

view Page() {
  <div class="frame">
    <header><h1>"Gauge Round Glances"</h1></header>
    <main class="station"><Board panel={sample_panel()} guide={:band}/></main>
  </div>
}

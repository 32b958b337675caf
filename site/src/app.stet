import ./views/board { Board }
import ./views/desk { Desk }

view Page() {
  <div class="frame">
    <header><h1>"Gauge Round Glances"</h1></header>
    <main class="station"><Board/><Desk/></main>
  </div>
}

import ./drill
import ./views/board { Board }
import ./views/desk { Desk }
import ./views/summary { Summary }

view Page() {
  <div class="frame">
    <header><h1>"Gauge Round Glances"</h1></header>
    <main class="station">
      if drill.phase == :summary { <Summary/> } else { <Board/> }
      <Desk/>
    </main>
  </div>
}

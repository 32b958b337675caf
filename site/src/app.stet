import ./drill
import ./keys
import ./views/board { Board }
import ./views/desk { Desk }
import ./views/summary { Summary }

view Page() {
  <div class="frame" on.keydown={keys.press(event)}>
    <header><h1>"Gauge Round Glances"</h1></header>
    <main class="station">
      if drill.phase == :summary { <Summary/> } else { <Board/> }
      <Desk/>
    </main>
  </div>
}

// A panel scanning drill for water plant operators.
import widgets/dialog
import widgets/tabs { Panel, Tabs }
import ./drill
import ./keys
import ./plant
import ./record
import ./rules/logbook { Logbook }
import ./rules/plant_book { PlantBook }
import ./rules/session { Marked, Session }
import ./screens { Screen, show }
import ./views/blind_spots { BlindSpots }
import ./views/board { Board }
import ./views/desk { Desk }
import ./views/my_plant { MyPlant }
import ./views/summary { Summary }

claim before record.erase() { dialog.confirm returned true }
claim before record.restart_with(_) { dialog.confirm returned true }

claim before plant.save(_) {
  PlantBook.is_restarted_by returned false or dialog.confirm returned true
}

// A round is only ever thrown away along with the record.
claim before Session.make(_, move, _, _, _, _) { move != :start_over or record.erase called }

// The saved level changes only by the marks that a move has just returned, or by erasing it.
claim before Logbook.record(_, entry) { Marked.hand_over returned entry }
claim never uses Marked.hand_over except [record.add]
claim never uses Logbook.record except [record.add]
claim never uses Session.make except [drill.advance]

claim never uses Storage.set except [
  record.add,
  record.choose_bare_dials,
  record.erase,
  record.restart_with,
  plant.save,
  plant.choose,
]

view Page() {
  <div class="frame" on.keydown={if screens.shows_drill { keys.press(event) }}>
    <header>
      <h1><img src="/icon.svg" alt=""/>"Gauge Round Glances"</h1>
      <Tabs
        id="screens"
        aria-label="Screens"
        items={Screen.all}
        selected={screens.current}
        on.select={show(value)}
      >
        view label(screen) { {screen.label} }
      </Tabs>
    </header>
    <main>
      <Panel id="screens">
        // The drill is only hidden, so that it keeps whatever has been typed in it.
        <div hidden={not screens.shows_drill}><Station/></div>
        if screens.current == :blind_spots { <BlindSpots on.practice={show(:drill)}/> }
        if screens.current == :my_plant { <MyPlant/> }
      </Panel>
    </main>
    <dialog.ConfirmDialog/>
  </div>
}

view Station() {
  <div class="station">
    if drill.phase == :summary { <Summary/> } else { <Board/> }
    <Desk on.open_report={show(:blind_spots)}/>
  </div>
}

// The keys that flag gauges. They make a block of four by three, as the panel does.
import widgets/shortcuts { Command, Keys, Listener }
import ./drill
import ./rules/place { Place }

const letters: List<Keys> = ["q", "w", "e", "r", "a", "s", "d", "f", "z", "x", "c", "v"]

var listener = Listener()

pub fn key_for(place: Place) -> Keys { letters[Int(place)] }

pub fn press(event: KeyEvent) {
  // A key that's held down would otherwise press each phase's button in turn.
  if event.repeat {
    if event.key == "Enter" { event.prevent_default() }
    return
  }

  if drill.phase != :flagging { return }
  commands = Place.all.map(place => Command { id: place, label: place.label, keys: key_for(place) })
  place = @listener.press(event, commands) else return
  if drill.panel.is_tagged_at(place) { return }
  drill.pick(place)

  // Enter comes next, and would otherwise press a gauge that had been clicked.
  Window.focus("proceed")
}

// The keys that end a glance, and those that flag gauges, which make a block as the panel does.
import widgets/shortcuts { Command, Keys, Listener }
import ./drill
import ./rules/place { Place }

const letters: List<Keys> = ["q", "w", "e", "r", "a", "s", "d", "f", "z", "x", "c", "v"]

var listener = Listener()

pub fn key_for(place: Place) -> Keys { letters[Int(place)] }

pub fn press(event: KeyEvent) {
  is_press = event.key is "Enter" | " "

  // A key that's held down would otherwise press each phase's button in turn.
  if event.repeat {
    if is_press { event.prevent_default() }
    return
  }

  if is_press and drill.phase == :glance {
    event.prevent_default()
    drill.proceed()
    return
  }

  if drill.phase != :flagging { return }
  commands = Place.all.map(place => Command { id: place, label: place.label, keys: key_for(place) })
  place = @listener.press(event, commands) else return
  if drill.panel.is_tagged_at(place) { return }
  drill.pick(place)

  // Enter comes next, and would otherwise press a gauge that had been clicked.
  Window.focus("proceed")
}

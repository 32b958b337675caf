// The plant's setup, which is saved in the browser and shared by its tabs. It has a slot of its
// own, so that nothing that's wrong with it can cost the operator a record.
import json { Json }
import storage
import ./rules/setup { Setup }

// The setup is kept as its twelve lines, and has to pass every rule again whenever it's read.
data SavedSetup { lines: Text }

SavedSetup is Json

live store = storage.slot("gauge-round-glances-setup", SavedSetup { lines: "" })

pub live lines = @store.value.lines
pub live setup = Setup.from_text(@lines)
pub live is_unsaved = @store.has_failed

pub fn save(accepted: Setup) {
  text = accepted.text()
  @store.change(saved => saved.lines = text)
}

// The plant's setup, which is saved in the browser and shared by its tabs. It has a slot of its
// own, so that nothing that's wrong with it can cost the operator a record.
import json { Json }
import storage
import ./rules/setup { Setup }
import ./rules/source { Plant, Source }

// The setup is kept as its twelve lines, and has to pass every rule again whenever it's read. The
// first one that's saved is chosen.
data SavedSetup { lines: Text, restarts: Int = 0, is_chosen: Bool = true, saves: Int = 0 }

SavedSetup is Json

const slot_key = "gauge-round-glances-setup"

// A slot holds on to a value that it couldn't save, so `store` has the setup that this tab uses.
// Nothing writes to `on_device`, so that has the one that's really saved.
live store = storage.slot(slot_key, SavedSetup { lines: "" })
live on_device = storage.slot(slot_key, SavedSetup { lines: "" })

pub live lines = @store.value.lines

// A slot holds on to its last value if its text is damaged while the page is open. This is a copy
// of `is_unreadable`, which the prover can't follow into drill.stet's claims.
var is_damaged = false

task watch_for_damage {
  restart on @on_device.is_unreadable

  @is_damaged = @on_device.is_unreadable
}

pub live in_use = if @is_damaged { none } else { @store.value.plant() }
pub live saved = if @is_damaged { none } else { @on_device.value.plant() }
pub live is_broken = @in_use is none and (@is_damaged or @store.found is not none)
pub live is_unsaved = @store.has_failed

// The choice that was made while the setup in use wasn't saved.
var unsaved_choice: Bool? = none

pub live chosen: Source = match @in_use {
  some(plant) if (@unsaved_choice else @store.value.is_chosen) => :plant(plant)
  else => :practice
}

fn SavedSetup.plant(self) -> Plant? {
  Plant { setup: try Setup.from_text(@lines), restarts: @restarts }
}

// Takes in another tab's save, in case word of it hasn't come yet.
pub fn read_again() {
  @store.read_again()
  @on_device.read_again()
}

// Saving the choice would save the setup with it, and only the form may do that.
pub fn choose(is_plant: Bool) {
  read_again()
  if @in_use != @saved {
    @unsaved_choice = is_plant
  } else {
    @unsaved_choice = none
    @store.change(saved => saved.is_chosen = is_plant)
  }
}

pub fn save(plant: Plant) {
  (text, choice) = (plant.setup.text(), @unsaved_choice.take())
  @store.change(saved => {
    saved.lines = text
    saved.restarts = plant.restarts
    if choice is some(is_plant) { saved.is_chosen = is_plant }

    // A slot skips a save that's the same as its last value, even if its text is now damaged.
    saved.saves += 1
  })

  @on_device.read_again()
}

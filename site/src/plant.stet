// The plant's setup, which is saved in the browser and shared by its tabs. It has a slot of its
// own, so that nothing that's wrong with it can cost the operator a record.
import json { Json }
import storage
import ./rules/setup { Setup }
import ./rules/source { Plant, Source }

// The setup is kept as its twelve lines, and has to pass every rule again whenever it's read. The
// first one that's saved is chosen.
data SavedSetup { lines: Text, restarts: Int = 0, is_chosen: Bool = true, saves: Int = 0 }

SavedSetup is Json

fn SavedSetup.plant(self) -> Plant? {
  Plant { setup: try Setup.from_text(@lines), restarts: @restarts }
}

const slot_key = "gauge-round-glances-setup"

// Every write goes through `in_tab`, which holds on to a value that it couldn't save. So only
// `on_device` has what a new visit would find.
live in_tab = storage.slot(slot_key, SavedSetup { lines: "" })
live on_device = storage.slot(slot_key, SavedSetup { lines: "" })

// A slot holds on to its last value if its text is damaged while the page is open. This is a copy
// of `is_unreadable`, which the prover can't follow into drill.stet's claims.
var is_damaged = false

task watch_for_damage {
  restart on @on_device.is_unreadable

  @is_damaged = @on_device.is_unreadable
}

// The plant that this tab deals from, and the one that's really saved.
pub live in_use = if @is_damaged { none } else { @in_tab.value.plant() }
pub live saved = if @is_damaged { none } else { @on_device.value.plant() }

// The form shows these even if they break a rule, so that they can be mended.
pub live lines = @in_tab.value.lines

pub live is_broken = @in_use is none and (@is_damaged or @in_tab.found is not none)

// The write may have been of the choice alone, or of the setup that was already saved. So this
// doesn't say whether `in_use` is `saved`.
pub live did_last_write_fail = @in_tab.has_failed

// A choice of panel that waits for the setup in use to be saved.
var waiting_choice: Bool? = none

pub live chosen: Source = match @in_use {
  some(plant) if (@waiting_choice else @in_tab.value.is_chosen) => :plant(plant)
  else => :practice
}

// Takes in another tab's save, in case word of it hasn't come yet.
pub fn read_again() {
  @in_tab.read_again()
  @on_device.read_again()
}

// Saving the choice saves the setup in use along with it, and only the form may save a new one.
pub fn choose(is_plant: Bool) {
  read_again()
  if @in_use == @saved {
    @waiting_choice = none
    @in_tab.change(it => it.is_chosen = is_plant)
  } else {
    @waiting_choice = is_plant
  }
}

pub fn save(plant: Plant) {
  (text, choice) = (plant.setup.text(), @waiting_choice.take())
  @in_tab.change(it => {
    it.lines = text
    it.restarts = plant.restarts
    if choice is some(is_plant) { it.is_chosen = is_plant }

    // A slot skips a save that's the same as its last value, even if its text is now damaged.
    it.saves += 1
  })

  @on_device.read_again()
}

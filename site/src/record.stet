// The operator's two logbooks, which are saved in the browser and shared by its tabs.
import json { Json }
import storage
import ./loss
import ./plant
import ./rules/ladder { Conditions, Standing }
import ./rules/logbook { Evidence, Logbook }
import ./rules/plant_book { Home, PlantBook, edition_of }
import ./rules/session { Marked }
import ./rules/setup { Setup }
import ./rules/source { Plant, Source }

// This is the practice panel's. A switch of Bare dials replaces text that couldn't be read, so
// `was_lost` notes the loss until a panel is saved.
data Saved {
  logbook: Logbook = Logbook(),
  prefers_bare_dials: Bool = false,
  was_lost: Bool = false,
}

Saved is Json

const practice_key = "gauge-round-glances"
const plant_key = "gauge-round-glances-plant"

live practice_slot = storage.slot(practice_key, Saved {})
live plant_slot = storage.slot(plant_key, PlantBook(none))

// This is blank if the plant's slot still has the record of earlier faces or scales.
live saved_plant_logbook = @plant_slot.value.open(plant.saved)

live practice_loss = loss.watch(
  @practice_slot.is_unreadable,
  @practice_slot.value.logbook,
  is_noted: @practice_slot.value.was_lost,
)

live plant_loss = loss.watch(@plant_slot.is_unreadable, @saved_plant_logbook)

// The record of faces and scales that the browser couldn't save. It lasts only as long as they do.
var tab_book = PlantBook(none)

// These three are for the panel that's chosen.
pub live entries = logbook_of(plant.chosen).entries
pub live evidence = Evidence.of(@entries)
pub live conditions = conditions_for(plant.chosen)

// Whether there's anything to erase, in any record.
pub live has_panels = not @practice_slot.value.logbook.entries.is_empty()
  or @plant_slot.value.has_panels()
  or @tab_book.has_panels()

// What this tab's latest panel did to the standing, or none if it didn't count. Another tab may
// move the standing before or after that.
pub var latest_step: (Standing, Standing)? = none

fn home_of(dealt: Plant) -> Home { @plant_slot.value.home_of(dealt, plant.saved, plant.in_use) }

// Whether a round with these gauges has lost its record to a new face or scale.
pub fn is_restarted(source: Source) -> Bool {
  source is :plant(dealt) and home_of(dealt) == :nowhere
}

// A round that counts nowhere still needs a level to deal at, and goes by the saved record's.
pub fn logbook_of(source: Source) -> Logbook {
  :plant(dealt) = source else return @practice_slot.value.logbook
  match home_of(dealt) {
    :tab_record => @tab_book.open(copy dealt)
    :saved_record | :nowhere => @saved_plant_logbook
  }
}

pub fn conditions_for(source: Source) -> Conditions {
  Conditions {
    level: logbook_of(source).standing.level,
    is_bare: @practice_slot.value.prefers_bare_dials,
  }
}

pub fn was_lost(source: Source) -> Bool {
  match source {
    :practice => @practice_loss.is_lost
    :plant(dealt) => @plant_loss.is_lost and home_of(dealt) != :tab_record
  }
}

// A panel goes to the record of the gauges that it was dealt from, and never to the other.
pub fn add(take marked: Marked) {
  @latest_step = match copy marked.source {
    :practice => add_to_practice(take marked)
    :plant(dealt) => add_to_plant(take marked, dealt)
  }
}

fn add_to_plant(take marked: Marked, dealt: Plant) -> (Standing, Standing)? {
  proved require marked.source == :plant(dealt)

  entry = marked.hand_over()
  plant.read_again()
  @plant_slot.read_again()
  if home_of(dealt) == :tab_record { return @tab_book.record(entry, dealt, copy dealt) }

  // The saved record itself turns away a panel that counts nowhere.
  saved = plant.saved
  @plant_slot.change(book => {
    claim PlantBook.record.calls.size == 1

    book.record(entry, dealt, saved)
  })
}

fn add_to_practice(take marked: Marked) -> (Standing, Standing) {
  proved require marked.source == :practice

  entry = marked.hand_over()
  @practice_slot.change(it => {
    claim Logbook.record.calls.size == 1
    claim Logbook.new never called

    was = it.logbook.standing
    it.logbook.record(entry)
    it.was_lost = false
    (was, it.logbook.standing)
  })
}

// Returns false, and saves nothing, if the setup would restart the plant's record.
pub fn save_setup(setup: Setup) -> Bool {
  plant.read_again()
  book = @plant_slot.value
  if book.is_restarted_by(setup, plant.saved) { return false }
  plant.save(book.plant_for(setup, plant.saved))
  true
}

// Saving the setup is what restarts the record, so neither can happen without the other. This then
// clears away the old panels.
pub fn restart_with(setup: Setup) {
  // Another tab may have saved the same scales while this one was asking.
  if save_setup(setup) { return }
  restarted = @plant_slot.value.plant_for(setup, plant.saved)
  plant.save(restarted)
  @tab_book = PlantBook(none)
  if not plant.did_last_write_fail { @plant_slot.set(PlantBook(edition_of(restarted))) }
}

pub fn choose_bare_dials(is_bare: Bool) {
  @practice_slot.read_again()
  is_lost = @practice_loss.has_nothing_left
  @practice_slot.change(it => {
    claim Logbook.new never called

    it.prefers_bare_dials = is_bare
    if is_lost { it.was_lost = true }
  })
}

// A save keeps a copy of any text that the slot couldn't wholly read, under a key such as
// "gauge-round-glances.unread", and fails if there's no room. So everything is removed first.
pub fn erase() {
  @practice_slot.read_again()
  fresh = Saved { prefers_bare_dials: @practice_slot.value.prefers_bare_dials }
  for key in Storage.keys(:local) {
    slot = key.cut('.').0
    if slot == practice_key or slot == plant_key { _ = Storage.set(:local, key, none) }
  }

  @practice_slot.set(fresh)
  @plant_slot.set(PlantBook(none))
  @tab_book = PlantBook(none)
}

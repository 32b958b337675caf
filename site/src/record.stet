// The operator's two logbooks, which are saved in the browser and shared by its tabs.
import json { Json }
import storage
import ./plant
import ./rules/ladder { Conditions, Standing }
import ./rules/logbook { Evidence, Logbook }
import ./rules/plant_book { PlantBook, edition_of }
import ./rules/session { Marked }
import ./rules/setup { Setup }
import ./rules/source { Plant, Source }

// This is the practice panel's. Any save replaces text that couldn't be read, so `was_lost`
// remembers it until a panel is saved.
data Saved {
  logbook: Logbook = Logbook(),
  prefers_bare_dials: Bool = false,
  was_lost: Bool = false,
}

Saved is Json

const slot_key = "gauge-round-glances"
const plant_key = "gauge-round-glances-plant"

live store = storage.slot(slot_key, Saved {})
live plant_store = storage.slot(plant_key, PlantBook(none))

// The record of faces and scales that the browser couldn't save. It lasts only as long as they do.
var unsaved_book = PlantBook(none)

// These three are for the panel that's chosen.
pub live entries = logbook_of(plant.chosen).entries
pub live evidence = Evidence.of(@entries)
pub live conditions = conditions_for(plant.chosen)

// Whether there's anything to erase, in any record.
pub live has_panels = not @store.value.logbook.entries.is_empty()
  or @plant_store.value.has_panels()
  or @unsaved_book.has_panels()

// What this tab's latest panel did to the standing, or none if it didn't count. Another tab may
// move the standing before or after that.
pub var latest_step: (Standing, Standing)? = none

pub fn logbook_of(source: Source) -> Logbook {
  match source {
    :practice => @store.value.logbook
    :plant(dealt) if has_unsaved_scales(dealt) => @unsaved_book.open(copy dealt)
    :plant(_) => @plant_store.value.open(plant.saved)
  }
}

// Whether this tab uses these faces and scales, though the saved record is for others.
fn has_unsaved_scales(dealt: Plant) -> Bool {
  plant.in_use is some(in_use)
    and edition_of(in_use) == edition_of(dealt)
    and not @plant_store.value.takes(dealt, plant.saved)
}

pub fn conditions_for(source: Source) -> Conditions {
  Conditions { level: logbook_of(source).standing.level, is_bare: @store.value.prefers_bare_dials }
}

// A slot holds on to its last value if its text is damaged while the page is open, and its next
// save puts that back. So a record is lost only if the slot has none when it finds the damage.
var is_practice_lost = false
var is_plant_lost = false

live is_practice_blank = @store.value.logbook == Logbook()

task watch_practice_record {
  restart on @store.is_unreadable

  @is_practice_lost = @store.is_unreadable and @is_practice_blank
}

task watch_plant_record {
  restart on @plant_store.is_unreadable

  @is_plant_lost = @plant_store.is_unreadable and @plant_store.value.open(plant.saved) == Logbook()
}

pub fn was_lost(source: Source) -> Bool {
  match source {
    :practice => @is_practice_lost or (@store.value.was_lost and @is_practice_blank)
    :plant(dealt) => @is_plant_lost and not has_unsaved_scales(dealt)
  }
}

// A panel goes to the record of the gauges that it was dealt from, and never to the other.
pub fn add(take marked: Marked) {
  @latest_step = match copy marked.source {
    :practice => add_to_practice(take marked)
    :plant(dealt) => add_to_plant(take marked, dealt)
  }
}

fn add_to_plant(take marked: Marked, dealt: Plant) -> (Standing, Standing)? {
  proved require marked.source == :plant(dealt)

  entry = marked.hand_over()
  plant.read_again()
  @plant_store.read_again()
  if has_unsaved_scales(dealt) { return @unsaved_book.record(entry, dealt, copy dealt) }
  saved = plant.saved
  @plant_store.change(book => {
    claim PlantBook.record.calls.size == 1

    book.record(entry, dealt, saved)
  })
}

fn add_to_practice(take marked: Marked) -> (Standing, Standing) {
  proved require marked.source == :practice

  entry = marked.hand_over()
  @store.change(saved => {
    claim Logbook.record.calls.size == 1
    claim Logbook.new never called

    was = saved.logbook.standing
    saved.logbook.record(entry)
    saved.was_lost = false
    (was, saved.logbook.standing)
  })
}

// Returns false, and saves nothing, if the setup would restart the plant's record.
pub fn save_setup(setup: Setup) -> Bool {
  plant.read_again()
  book = @plant_store.value
  if book.is_restarted_by(setup, plant.saved) { return false }
  plant.save(book.plant_for(setup, plant.saved))
  true
}

// Saving the setup is what restarts the record, so neither can happen without the other. This then
// clears away the old panels.
pub fn restart_with(setup: Setup) {
  // Another tab may have saved the same scales while this one was asking.
  if save_setup(setup) { return }
  restarted = @plant_store.value.plant_for(setup, plant.saved)
  plant.save(restarted)
  @unsaved_book = PlantBook(none)
  if not plant.did_last_write_fail { @plant_store.set(PlantBook(edition_of(restarted))) }
}

// Whether a round with these gauges has lost its record to a new face or scale.
pub fn is_restarted(source: Source) -> Bool {
  source is :plant(dealt)
    and not (has_unsaved_scales(dealt) or @plant_store.value.takes(dealt, plant.saved))
}

pub fn choose_bare_dials(is_bare: Bool) {
  @store.read_again()
  is_lost = @store.is_unreadable and @is_practice_blank
  @store.change(saved => {
    claim Logbook.new never called

    saved.prefers_bare_dials = is_bare
    if is_lost { saved.was_lost = true }
  })
}

// A save keeps a copy of any text that the slot couldn't wholly read, under a key such as
// "gauge-round-glances.unread", and fails if there's no room. So everything is removed first.
pub fn erase() {
  @store.read_again()
  fresh = Saved { prefers_bare_dials: @store.value.prefers_bare_dials }
  for key in Storage.keys(:local) {
    slot = key.cut('.').0
    if slot == slot_key or slot == plant_key { _ = Storage.set(:local, key, none) }
  }

  @store.set(fresh)
  @plant_store.set(PlantBook(none))
  @unsaved_book = PlantBook(none)
}

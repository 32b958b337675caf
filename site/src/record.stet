// The operator's logbook, which is saved in the browser and shared by its tabs.
import json { Json }
import storage
import ./rules/ladder { Conditions, Standing }
import ./rules/logbook { Evidence, Logbook }
import ./rules/session { Marked }

// Any save replaces text that couldn't be read, so `was_lost` remembers it until a panel is saved.
data Saved {
  logbook: Logbook = Logbook(),
  prefers_bare_dials: Bool = false,
  was_lost: Bool = false,
}

Saved is Json

const slot_key = "gauge-round-glances"

live store = storage.slot(slot_key, Saved {})

pub live standing = @store.value.logbook.standing
pub live entries = @store.value.logbook.entries
pub live evidence = Evidence.of(@entries)
pub live was_lost = @store.is_unreadable or @store.value.was_lost

pub live conditions = Conditions {
  level: @standing.level,
  is_bare: @store.value.prefers_bare_dials,
}

// What this tab's latest panel did to the standing. Another tab may move it before or after that.
pub var latest_step = (Standing {}, Standing {})

pub fn add(take marked: Marked) {
  entry = marked.hand_over()
  @latest_step = @store.change(saved => {
    claim Logbook.record.calls.size == 1
    claim Logbook.new never called

    was = saved.logbook.standing
    saved.logbook.record(entry)
    saved.was_lost = false
    (was, saved.logbook.standing)
  })
}

pub fn choose_bare_dials(is_bare: Bool) {
  @store.read_again()
  is_unreadable = @store.is_unreadable
  @store.change(saved => {
    claim Logbook.new never called

    saved.prefers_bare_dials = is_bare
    if is_unreadable { saved.was_lost = true }
  })
}

// A save keeps a copy of any text that the slot couldn't wholly read, under a key such as
// "gauge-round-glances.unread", and fails if there's no room. So everything is removed first.
pub fn erase() {
  @store.read_again()
  fresh = Saved { prefers_bare_dials: @store.value.prefers_bare_dials }
  for key in Storage.keys(:local) {
    if key == slot_key or key.starts_with("{slot_key}.") { _ = Storage.set(:local, key, none) }
  }

  @store.set(fresh)
}

// What the browser has saved, and tabs that start with a made-up history.
import json { Json }
import test_tabs { BrowserTab, open_tab }
import ../../rules/ladder { Conditions, Level, Standing }
import ../../rules/logbook { Entry }
import ../../rules/marking { Answer }
import ../../rules/place { Place }
import ../../rules/plant_book { Edition, edition_of }
import ../../rules/samples { entry, head_loss_read_as, plant_entry, plant_lines, setup_of }
import ../../rules/source { Plant }
import ./fitter { open_plant }

// These aren't taken from the page's code, so that a key can't change there unnoticed.
pub const practice_key = "gauge-round-glances"
pub const plant_key = "gauge-round-glances-plant"
pub const setup_key = "gauge-round-glances-setup"

pub fn record_key(is_plant: Bool) -> Str {
  if is_plant { plant_key } else { practice_key }
}

// The page saved this, and only line breaks have been added.
pub const one_panel: [u8] = embed "one_panel.json"

// The plant's record, as it was kept before there were tags.
pub const plant_before_tags: [u8] = embed "plant_before_tags.json"

// This is saved just as a logbook is, and unlike one it can be made up.
pub data History { standing: Standing = Standing {}, entries: List<Entry> = [] }

data Stored { logbook: History }
Stored is Json

// The page hears of this as it would of another tab's save.
pub fn save(tab: BrowserTab, logbook: History) {
  tab.store(:local, practice_key, json.encode(Stored { logbook }))
}

data StoredPlant { edition: Edition, logbook: History }
StoredPlant is Json

// The same for the plant's record, on a setup as it was first saved.
pub fn save_plant(tab: BrowserTab, logbook: History, lines: Str = plant_lines) {
  stored = StoredPlant { edition: edition_of(Plant { setup: setup_of(lines) }), logbook }
  tab.store(:local, plant_key, json.encode(stored))
}

pub fn open_with(logbook: History) -> BrowserTab {
  tab = open_tab("/")
  save(tab, logbook)
  tab.reload()
  tab
}

// My plant is chosen, and is at level 3. Raw turbidity was missed on the first of its panels, and
// caught on the rest. The practice panel is at level 2, with seven.
pub fn open_with_records(plant_panels: Size) -> BrowserTab {
  tab = open_plant()
  save(tab, seven_panels())
  entries = List.filled_by(plant_panels, i => plant_entry([:a2], if i == 0 { [] } else { [:a2] }))
  save_plant(tab, History { standing: Standing { level: 3 }, entries })
  tab
}

pub fn open_with_text(text: Str) -> BrowserTab {
  tab = open_tab("/")
  tab.store(:local, practice_key, text)
  tab.reload()
  tab
}

pub fn report_on(entries: List<Entry>) -> BrowserTab {
  tab = open_with(History { entries })
  tab.click("Blind spots")
  tab
}

fn at(level: Level, played: Entry) -> Entry {
  Entry { ..played, conditions: Conditions { level, is_bare: false } }
}

// Its figures are few enough to work out by hand. On these panels Chlorine is at a1, Head loss at
// b1, Oxygen at b2 and Sludge bed at c4.
pub fn seven_panels() -> History {
  History {
    standing: Standing { level: 2 },
    entries: [
      at(1, entry([:c4, :a1], [:a1], answer: Answer { place: :a1, amount: 200 })),
      at(1, head_loss_read_as(4300)),
      at(2, head_loss_read_as(4400)),
      at(3, head_loss_read_as(4600)),
      at(5, entry([:c4, :b2], [])),
      at(4, entry([:c4], [:c4, :a1], answer: Answer { place: :c4, amount: none })),
      at(3, entry([], [:a1, :b2], answer: Answer { place: :a1, amount: 160 })),
    ],
  }
}

// A record of the plant that draws much of the trouble to one place, and has no readings in it.
pub fn neglect_of(place: Place) -> History {
  (missed, caught) = (plant_entry([place], []), Place.all.filter(it => it != place))
  History {
    entries: List.filled(9, missed)
      + caught.flat_map(it => List.filled(9, plant_entry([it], [it]))),
  }
}

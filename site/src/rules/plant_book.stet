// The plant's record, which is only good for the faces and scales that it was made on.
import json { Json }
import ./amount { Amount }
import ./instrument { Face, Tick }
import ./ladder { Standing }
import ./logbook { Entry, Logbook }
import ./setup { Setup }
import ./source { Plant }

pub data Shape { face: Face, start: Amount, step: Amount, last: Tick }

// Which record a plant's panels belong in. Going back to an earlier scale doesn't bring back its
// record, since the restarts are counted.
pub data Edition { restarts: Int, shapes: List<Shape> }

fn shapes_of(setup: Setup) -> List<Shape> {
  setup.instruments.map(it => Shape {
    face: it.face,
    start: it.start,
    step: it.step,
    last: it.last,
  })
}

pub fn edition_of(plant: Plant) -> Edition {
  Edition { restarts: plant.restarts, shapes: shapes_of(plant.setup) }
}

// This is saved apart from the setup, so it says which edition it's for.
pub type PlantBook { pub readonly edition: Edition? = none, logbook: Logbook = Logbook() }

pub PlantBook is Json

pub fn PlantBook.new(edition: Edition?) -> PlantBook { PlantBook { edition } }

pub fn PlantBook.has_panels(self) -> Bool { not @logbook.entries.is_empty() }

// In each of these, `saved` is the plant that's saved now, if that can be read.
pub fn PlantBook.current(self, saved: Plant?) -> Edition? {
  if saved is some(plant) { edition_of(plant) } else { @edition }
}

pub fn PlantBook.open(self, saved: Plant?) -> Logbook {
  if @current(saved) == @edition { @logbook } else { Logbook() }
}

pub fn PlantBook.takes(self, dealt: Plant, saved: Plant?) -> Bool {
  current = @current(saved) else return true
  current == edition_of(dealt)
}

pub fn PlantBook.is_restarted_by(self, setup: Setup, saved: Plant?) -> Bool {
  @current(saved) is some(current) and current.shapes != shapes_of(setup)
}

// The plant that saving this setup makes.
pub fn PlantBook.plant_for(self, setup: Setup, saved: Plant?) -> Plant {
  restarts = @current(saved)?.restarts else 0
  Plant { setup, restarts: if @is_restarted_by(setup, saved) { restarts + 1 } else { restarts } }
}

// Returns the standing before and after, or none if the panel's record has been restarted.
pub fn PlantBook.record(
  edit self,
  entry: Entry,
  dealt: Plant,
  saved: Plant?,
) -> (Standing, Standing)? {
  if not @takes(dealt, saved) { return none }
  if @edition != edition_of(dealt) { self = PlantBook(edition_of(dealt)) }
  was = @logbook.standing
  @logbook.record(entry)
  (was, @logbook.standing)
}

// The plant's record, which is only good for the faces and scales that it was made on.
import json { Json }
import ./amount { Amount }
import ./instrument { Face, Instrument, Tick }
import ./ladder { Standing }
import ./logbook { Entry, Logbook }
import ./setup { Setup }
import ./source { Plant }

pub data Shape { face: Face, start: Amount, step: Amount, last: Tick }

// Which record a plant's panels belong in. Going back to an earlier scale doesn't bring back its
// record, since the restarts are counted.
pub data Edition { restarts: Int, shapes: List<Shape> }

fn shapes_of(setup: Setup) -> List<Shape> {
  setup.instruments.map(it => Shape {
    face: it.face,
    start: it.start,
    step: it.step,
    last: it.last,
  })
}

pub fn edition_of(plant: Plant) -> Edition {
  Edition { restarts: plant.restarts, shapes: shapes_of(plant.setup) }
}

// This is saved apart from the setup, so it says which edition it's for.
pub type PlantBook { pub readonly edition: Edition? = none, logbook: Logbook = Logbook() }

pub PlantBook is Json

pub fn PlantBook.new(edition: Edition?) -> PlantBook { PlantBook { edition } }

pub fn PlantBook.has_panels(self) -> Bool { not @logbook.entries.is_empty() }

// In each of these, `saved` is the plant that's saved now, if that can be read.
pub fn PlantBook.current(self, saved: Plant?) -> Edition? {
  if saved is some(plant) { edition_of(plant) } else { @edition }
}

pub fn PlantBook.open(self, saved: Plant?) -> Logbook {
  if @current(saved) == @edition { @logbook } else { Logbook() }
}

pub fn PlantBook.takes(self, dealt: Plant, saved: Plant?) -> Bool {
  current = @current(saved) else return true
  current == edition_of(dealt)
}

// Where a plant's panels count. Faces and scales that couldn't be saved have a record in their tab,
// for as long as it uses them. A round whose record has since been restarted counts nowhere.
pub type Home = saved_record | tab_record | nowhere

pub fn PlantBook.home_of(self, dealt: Plant, saved: Plant?, in_use: Plant?) -> Home {
  claim (result == :saved_record) == @takes(dealt, saved)
  claim if in_use == some(dealt) { result != :nowhere }
  claim if result == :tab_record {
    in_use is some(plant) and have_the_same_scales(dealt.setup, plant.setup)
  }

  if @takes(dealt, saved) { return :saved_record }
  if in_use is some(plant) and edition_of(plant) == edition_of(dealt) { return :tab_record }
  :nowhere
}

pub fn PlantBook.is_restarted_by(self, setup: Setup, saved: Plant?) -> Bool {
  @current(saved) is some(current) and current.shapes != shapes_of(setup)
}

// The plant that saving this setup makes.
pub fn PlantBook.plant_for(self, setup: Setup, saved: Plant?) -> Plant {
  restarts = @current(saved)?.restarts else 0
  Plant { setup, restarts: if @is_restarted_by(setup, saved) { restarts + 1 } else { restarts } }
}

// Returns the standing before and after, or none if the panel's record has been restarted.
pub fn PlantBook.record(
  edit self,
  entry: Entry,
  dealt: Plant,
  saved: Plant?,
) -> (Standing, Standing)? {
  claim (result is not none) == (old self).takes(dealt, saved)
  claim if result is none { identical(self, old self) }
  claim Logbook.record.calls.size == Int(result is not none)

  // The panel joins the record that the page was showing, and that's the one that it then shows.
  claim if result is some((was, now)) {
    (before, after) = ((old self).open(saved), @open(saved))
    after.entries == (before.entries + [entry])[before.entries.size + 1 - after.entries.size..]
      and after.entries.size == min(before.entries.size + 1, 120)
      and (was, now) == (before.standing, after.standing)
  }

  if not @takes(dealt, saved) { return none }
  @logbook = @open(saved)
  @edition = edition_of(dealt)
  was = @logbook.standing
  @logbook.record(entry)
  (was, @logbook.standing)
}

spec fn have_the_same_scales(one: Setup, other: Setup) -> Bool {
  every i in 0..12 {
    (a, b) = (one.instruments[i], other.instruments[i])
    a.face == b.face and a.start == b.start and a.step == b.step and a.last == b.last
  }
}

// Nobody is asked, the record is as it was, and a round in play goes on counting.
pub proof fn new_names_and_limits_keep_the_record(book: PlantBook, saved: Plant, setup: Setup) {
  require have_the_same_scales(saved.setup, setup)

  spec next = book.plant_for(setup, saved)
  claim not book.is_restarted_by(setup, saved) and next.setup == setup
  claim book.open(next) == book.open(saved) and book.takes(saved, next)
}

pub proof fn tags_cost_no_level_and_no_panel(book: PlantBook, saved: Plant, setup: Setup) {
  require every i, it in setup.instruments {
    was = saved.setup.instruments[i]
    it == Instrument { ..was, is_tagged: it.is_tagged }
  }

  claim not book.is_restarted_by(setup, saved)
  claim book.open(book.plant_for(setup, saved)) == book.open(saved)
}

// `dealt` is any plant that was saved before this one, and the book is from no later.
pub proof fn a_new_face_or_scale_restarts_the_record(
  book: PlantBook,
  saved: Plant,
  setup: Setup,
  dealt: Plant,
) {
  require not have_the_same_scales(saved.setup, setup) and dealt.restarts <= saved.restarts
  require if book.edition is some(edition) { edition.restarts <= saved.restarts }

  spec next = book.plant_for(setup, saved)
  claim book.is_restarted_by(setup, saved) and next.setup == setup
  claim book.open(next).standing == Standing { level: 1 } and book.open(next).entries.is_empty()
  claim not book.takes(dealt, next) and book.takes(next, next)
}

// However the saves and the rounds overlap, a misreading is never put down to another scale.
pub proof fn a_panel_counts_only_for_its_own_scales(book: PlantBook, dealt: Plant, saved: Plant) {
  require book.takes(dealt, saved)
  claim have_the_same_scales(dealt.setup, saved.setup)
}

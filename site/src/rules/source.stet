// The gauges that a round is dealt from.
import ./instrument { Instrument, built_in }
import ./panel { Panel, TroubleCount }
import ./place { Place }
import ./setup { Setup }

pub type Source = practice | plant(Plant)

// A setup as it was saved. `restarts` counts the times that its record has started again.
pub data Plant { setup: Setup, restarts: Int = 0 }

pub fn Source.instruments(self) -> List<Instrument> {
  if self is :plant(plant) { plant.setup.instruments } else { built_in }
}

pub fn Source.label(self) -> Str {
  if self == :practice { "Practice panel" } else { "My plant" }
}

// On the practice panel, no gauge has a place of its own.
pub fn Source.name_at(self, place: Place) -> Text? {
  if self is :plant(plant) { plant.setup.at(place).label } else { none }
}

pub fn Source.is_tagged_at(self, place: Place) -> Bool {
  self is :plant(plant) and plant.setup.at(place).is_tagged
}

// A plant with most of its gauges tagged may not have room for all that's planned.
pub fn Source.trouble_for(self, planned: TroubleCount) -> TroubleCount {
  spec in_service = @instruments().count(it => not it.is_tagged)
  claim result == if in_service >= 6 { planned } else { min(planned, in_service - 3) }

  if self is :plant(plant) { min(planned, plant.setup.room_for_trouble()) } else { planned }
}

// The panel has this source's gauges, and the plant's are each at their own place.
pub spec fn Source.is_behind(self, panel: Panel) -> Bool {
  match self {
    :practice => every dial in built_in { panel.gauges.any(gauge => gauge.instrument == dial) }
    :plant(plant) => every place: Place { panel.at(place).instrument == plant.setup.at(place) }
  }
}

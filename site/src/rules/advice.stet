// Chooses the lines of advice, from the blind spots that weakness.stet finds.
import ./instrument { Instrument, Scale }
import ./logbook { Evidence }
import ./place { Place, Zone }
import ./source { Plant, Source }
import ./weakness { Weakness, places_to_watch, weakest_instrument, weakest_scale, weakest_zone }

// Only a plant's place has a name.
pub type Tip =
  | place(weak: Weakness<Place>, name: Text?, is_tagged: Bool)
  | zone(Weakness<Zone>)
  | dial(Weakness<Instrument>)
  | scale(Weakness<Scale>)
  | nothing_stands_out

// `source` has the gauges that this is the evidence for, and `in_use` is the plant as it is now.
pub fn advise(evidence: Evidence, source: Source, in_use: Plant?) -> List<Tip> {
  claim not result.is_empty() and (result.size == 1 or not result.has(:nothing_stands_out))
  claim not (result.any(tip => tip is :place(_, _, _)) and result.any(tip => tip is :zone(_)))
  claim source == :practice or not result.any(tip => tip is :dial(_))

  var tips = place_tips(evidence, source, in_use)

  // A place is more exact than a zone.
  if tips.is_empty() and weakest_zone(evidence) is some(weak) { tips.push(:zone(weak)) }

  // A plant's place and dial are one, so the tip about the place covers both.
  if source == :practice and weakest_instrument(evidence) is some(weak) { tips.push(:dial(weak)) }
  if weakest_scale(evidence) is some(weak) { tips.push(:scale(weak)) }
  if tips.is_empty() { [:nothing_stands_out] } else { tips }
}

// A round that's just ended keeps its names, but its tags may be out of date.
fn place_tips(evidence: Evidence, source: Source, in_use: Plant?) -> List<Tip> {
  tags: Source = if source != :practice and in_use is some(plant) { :plant(plant) } else { source }
  places_to_watch(evidence, tags)
    .map(weak => Tip.place(weak, source.name_at(weak.subject), tags.is_tagged_at(weak.subject)))
}

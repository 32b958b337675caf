// A map of the panel, which is redder where more trouble has gone unnoticed.
import ../rules/logbook { Evidence }
import ../rules/place { Place, Zone }
import ../rules/source { Source }
import ../rules/tally { Tally }

pub view PlaceMap(source: Source, evidence: Evidence) {
  <ul class="map">
    for place in Place.all {
      <Spot
        place={place}
        name={source.name_at(place)}
        is_tagged={source.is_tagged_at(place)}
        tally={evidence.noticing_at(place)}
      />
    }
  </ul>
  <dl class="zones">
    for zone in Zone.all {
      <div><dt>{zone.label}</dt><dd>{misses(evidence.noticing_in(zone))}</dd></div>
    }
  </dl>
}

view Spot(place: Place, name: Text?, is_tagged: Bool, tally: Tally) {
  named = name.map(it => " ({it})") else ""
  tag = if is_tagged { ", out of service" } else { "" }

  <li id="spot-{place.name}" aria-label="{place.label}{named}: {misses(tally)}{tag}">
    <svg viewBox="0 0 40 40" aria-hidden="true">
      <circle class="ring" class.tested={tally.chances() > 0} cx="20" cy="20" r="17"/>
      if tally.lapse_percent() is some(percent) {
        <circle
          class="share"
          cx="20"
          cy="20"
          r="17"
          pathLength="100"
          stroke-dasharray="{percent} 100"
          transform="rotate(-90 20 20)"
          fill-opacity={F64(percent) / 220.0}
        />
        <text x="20" y="20">"{percent}%"</text>
      }
    </svg>
    if name is some(gauge) { <b class="gauge-name">{gauge}</b> }
    <small>{misses(tally)}</small>
    if is_tagged { <small class="tagged">"out of service"</small> }
  </li>
}

fn misses(tally: Tally) -> Text {
  if tally.chances() == 0 { "not tested" } else { "missed {tally.lapses} of {tally.chances()}" }
}

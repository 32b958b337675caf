// The steel panel that the gauges are mounted on.
import ../rules/gauge { Gauge }
import ../rules/ladder { Guide }
import ../rules/panel { Panel }
import ../rules/place { Place }
import ./dial { Dial }

pub view Board(panel: Panel, guide: Guide) {
  <div class="board" role="group" aria-label="Panel">
    for place in Place.all {
      <div class="mount" id={place.name}>
        <div class="window"><Dial gauge={panel.at(place)} guide={guide} has_needle={true}/></div>
        <Plate gauge={panel.at(place)}/>
      </div>
    }
  </div>
}

view Plate(gauge: Gauge) {
  <span class="plate">
    <span class="name">{gauge.instrument.label}</span>
    <span class="limits">
      <b>{gauge.instrument.limits()}</b>" "<span class="unit">{gauge.instrument.unit}</span>
    </span>
  </span>
}

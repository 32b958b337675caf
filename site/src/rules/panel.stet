// A dozen gauges, of which a few at most are out of range.
import ./gauge { Gauge }
import ./place { Place }

pub const most_trouble = 3

pub type TroubleCount = Int where 0 <= it <= most_trouble

// The gauges are in reading order.
pub type Panel { pub readonly gauges: List<Gauge> } where gauges.size == 12
  claim @gauges.count(gauge => gauge.is_out()) <= most_trouble

pub fn Panel.new(gauges: List<Gauge>) -> Panel {
  require gauges.size == 12 and gauges.count(gauge => gauge.is_out()) <= most_trouble

  Panel { gauges }
}

pub fn Panel.at(self, place: Place) -> Gauge { @gauges[Int(place)] }

pub fn Panel.trouble_count(self) -> Int { @gauges.count(gauge => gauge.is_out()) }

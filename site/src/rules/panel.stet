// A dozen gauges, of which a few at most are out of range.
import ./gauge { Gauge }
import ./place { Place }

pub const most_trouble = 3

// Flagging every gauge in service has to make this many false alarms. Then it never raises the
// level, and its catches are only guesses, by logbook.stet's `alarms_for_guesswork`.
pub const least_sound = 3

pub type TroubleCount = Int where 0 <= it <= most_trouble

// The gauges are in reading order.
pub type Panel { pub readonly gauges: List<Gauge> } where gauges.size == 12
  claim @gauges.count(gauge => gauge.is_out()) <= most_trouble
  claim allows_for_tags(@gauges)

// No trouble is on a tagged gauge, and enough of the others have nothing wrong.
pub spec fn allows_for_tags(gauges: [Gauge]) -> Bool {
  (every gauge in gauges { not (gauge.instrument.is_tagged and gauge.is_out()) })
    and gauges.count(gauge => not gauge.instrument.is_tagged and not gauge.is_out()) >= least_sound
}

pub fn Panel.new(gauges: List<Gauge>) -> Panel {
  require gauges.size == 12 and gauges.count(gauge => gauge.is_out()) <= most_trouble
  proved require allows_for_tags(gauges)

  Panel { gauges }
}

pub fn Panel.at(self, place: Place) -> Gauge { @gauges[Int(place)] }

pub fn Panel.is_tagged_at(self, place: Place) -> Bool { @at(place).instrument.is_tagged }

pub fn Panel.trouble_count(self) -> Int { @gauges.count(gauge => gauge.is_out()) }

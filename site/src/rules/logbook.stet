// An operator's level and recent panels, and what can be counted from them.
import json { Json }
import ./instrument { DialId, Scale }
import ./ladder { Conditions, Standing, grade }
import ./marking { Answer, Check, Finding, Marks, Outcome, Report, mark }
import ./panel { Panel, least_sound }
import ./place { Place, Zone }
import ./tally { Tally }

part counting

// Older panels are forgotten, so that a weakness that's been mended stops being drilled.
pub const panels_kept = 120

pub data Entry { conditions: Conditions, marks: Marks }

// Other files can only read this, so `record` is the one way to change a level.
pub type Logbook {
  pub readonly standing: Standing = Standing {},
  pub readonly entries: List<Entry> = [],
}

pub Logbook is Json

pub fn Logbook.new() -> Logbook {
  claim result.standing == Standing { level: 1, is_halfway: false } and result.entries.is_empty()

  Logbook {}
}

pub fn Logbook.record(edit self, entry: Entry) {
  claim if entry.conditions.level < old @standing.level and grade(entry.marks) == :sharp {
    @standing == old @standing
  } else {
    @standing == (old @standing).after(entry.marks)
  }

  claim @entries.last() == entry and @entries.size == min(old @entries.size + 1, 120)

  // Nobody gains a level, or half of one, on a panel that was easier than the level they hold.
  claim if entry.conditions.level < old @standing.level {
    @standing.level <= old @standing.level
      and (old @standing.is_halfway or not @standing.is_halfway)
  }

  // It's the oldest panels that are forgotten, and the rest are left as they were.
  claim @entries == (old @entries + [entry])[old @entries.size + 1 - @entries.size..]

  // Another tab may have raised the level since this panel was dealt.
  is_too_easy = entry.conditions.level < @standing.level
  if not (is_too_easy and grade(entry.marks) == :sharp) { @standing = @standing.after(entry.marks) }
  @entries.push(entry)
  if @entries.size > panels_kept { @entries.remove_range(0, @entries.size - panels_kept) }
}

// Everything that was marked on some panels. `trusted` is the findings without the guesses, and
// is what places, zones and dials are judged by.
pub data Evidence { findings: List<Finding>, trusted: List<Finding>, checks: List<Check> }

pub fn Evidence.of(entries: [Entry]) -> Evidence {
  Evidence {
    findings: entries.flat_map(entry => entry.marks.findings),
    trusted: entries.flat_map(entry => without_guesses(entry.marks)),
    checks: entries.filter_map(entry => entry.marks.check),
  }
}

// Someone who flags this many sound gauges can catch trouble without having looked at it.
const alarms_for_guesswork = 3

// Every panel keeps enough sound gauges that flagging them all is guesswork.
claim least_sound >= alarms_for_guesswork

fn without_guesses(marks: Marks) -> List<Finding> {
  is_guesswork = marks.count(:false_alarm) >= alarms_for_guesswork
  marks.findings.filter(finding => not (is_guesswork and finding.outcome == :caught))
}

pub fn Evidence.count(self, outcome: Outcome) -> Size {
  @findings.count(finding => finding.outcome == outcome)
}

pub fn Evidence.guess_count(self) -> Int { @count(:caught) - noticing(@trusted).successes }

// Only real trouble is a chance to notice something, so false alarms have no part in this.
fn noticing(findings: [Finding]) -> Tally {
  Tally {
    lapses: findings.count(finding => finding.outcome == :missed),
    successes: findings.count(finding => finding.outcome == :caught),
  }
}

// Saying "I didn't read it" is no evidence about a scale, either way.
fn reading(checks: [Check]) -> Tally {
  Tally {
    lapses: checks.count(check => check.verdict is :misread(_)),
    successes: checks.count(check => check.verdict == :right),
  }
}

pub fn Evidence.all_noticing(self) -> Tally { noticing(@findings) }
pub fn Evidence.all_reading(self) -> Tally { reading(@checks) }

pub fn Evidence.noticing_at(self, place: Place) -> Tally {
  claim result.lapses == @trusted.count(it => it.place == place and it.outcome == :missed)
  claim result.successes == @trusted.count(it => it.place == place and it.outcome == :caught)

  noticing(@trusted.filter(finding => finding.place == place))
}

pub fn Evidence.noticing_in(self, zone: Zone) -> Tally {
  claim result.lapses == @trusted.count(it => it.place.zone == zone and it.outcome == :missed)
  claim result.successes == @trusted.count(it => it.place.zone == zone and it.outcome == :caught)

  noticing(@trusted.filter(finding => finding.place.zone == zone))
}

pub fn Evidence.noticing_of(self, instrument: DialId) -> Tally {
  claim result.lapses == @trusted.count(it => it.instrument == instrument and it.outcome == :missed)
  claim result.successes
    == @trusted.count(it => it.instrument == instrument and it.outcome == :caught)

  noticing(@trusted.filter(finding => finding.instrument == instrument))
}

pub fn Evidence.reading_of(self, instrument: DialId) -> Tally {
  claim result.lapses
    == @checks.count(it => it.instrument == instrument and it.verdict is :misread(_))
  claim result.successes
    == @checks.count(it => it.instrument == instrument and it.verdict == :right)

  reading(@checks.filter(check => check.instrument == instrument))
}

pub fn Evidence.reading_on(self, scale: Scale) -> Tally {
  claim result.lapses
    == @checks.count(it => it.instrument.scale() == scale and it.verdict is :misread(_))
  claim result.successes
    == @checks.count(it => it.instrument.scale() == scale and it.verdict == :right)

  reading(@checks.filter(check => check.instrument.scale() == scale))
}

pub fn Evidence.false_alarms_on(self, instrument: DialId) -> Size {
  @findings.count(finding => finding.instrument == instrument and finding.outcome == :false_alarm)
}

// The misreadings that came from taking a tick for the wrong amount.
pub fn Evidence.miscounts_on(self, scale: Scale) -> Size {
  @checks.count(
    check => check.instrument.scale() == scale and check.verdict is :misread(:tick_worth(_))
  )
}

pub fn Evidence.unread_count(self) -> Size { @checks.count(check => check.verdict == :unread) }

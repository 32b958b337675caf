// The levels, and how a panel's marks move an operator between them.
import ./marking { Marks, Report, mark }
import ./panel { Panel }
import ./place { Place }

pub const top_level = 10

pub type Level = Int where 1 <= it <= top_level

// What a dial shows of its limits, besides the numbers that are printed under it.
pub type Guide = band | marks | bare

table usual_glance_ms(level: Level) -> Int {
  1  => 10_000
  2  => 9000
  3  => 8000
  4  => 7000
  5  => 6000
  6  => 5000
  7  => 4500
  8  => 4000
  9  => 3500
  10 => 3000
}

// How a panel is shown. An operator can choose bare dials at any level.
pub data Conditions { level: Level, is_bare: Bool }

// Bare dials get twice the time, since each one's limits have to be read as well.
pub fn Conditions.glance_ms(self) -> Int {
  // From 10 seconds, each level takes off a second as far as level 6, and then half a second.
  spec usual = 10_000 - 1000 * (min(@level, 6) - 1) - 500 * max(@level - 6, 0)
  claim result == if @is_bare { 2 * usual } else { usual }

  usual_glance_ms(@level) * (if @is_bare { 2 } else { 1 })
}

pub fn Conditions.guide(self) -> Guide {
  claim (result == :bare) == @is_bare and (result == :marks) == (not @is_bare and @level >= 6)

  if @is_bare { :bare } else if @level <= 5 { :band } else { :marks }
}

pub proof fn a_higher_level_has_a_shorter_glance(lower: Conditions, higher: Conditions) {
  require lower.level < higher.level and lower.is_bare == higher.is_bare
  claim 3000 <= higher.glance_ms() < lower.glance_ms()
}

// `sharp` is all the trouble caught and the reading right, and `noticed` is the same without the
// reading. `all_clear` is a panel with nothing wrong that was left alone.
pub type Grade = sharp | noticed | all_clear | faulty

pub fn grade(marks: Marks) -> Grade {
  if marks.has(:missed) or marks.has(:false_alarm) { return :faulty }
  if not marks.has(:caught) { return :all_clear }
  if marks.check is some(check) and check.verdict == :right { :sharp } else { :noticed }
}

// It takes two sharp panels to go up, and `is_halfway` says that the first has been earned.
pub data Standing { level: Level = 1, is_halfway: Bool = false }

pub fn Standing.after(self, marks: Marks) -> Standing {
  claim (result.level - @level).abs() <= 1
  claim (result.level > @level) == (grade(marks) == :sharp and @is_halfway and @level < top_level)
  claim (result.level < @level) == ((marks.has(:missed) or marks.has(:false_alarm)) and @level > 1)

  match grade(marks) {
    :sharp if @is_halfway and @level < top_level => Standing { level: @level + 1 }
    :sharp => Standing { level: @level, is_halfway: true }
    :noticed => Standing { level: @level }
    :all_clear => self
    :faulty => Standing { level: max(@level - 1, 1) }
  }
}

// This is README.md's table, in terms of what the panel showed and what the operator said.
pub proof fn the_level_follows_the_table(standing: Standing, panel: Panel, report: Report) {
  spec is_flagged_right = every place: Place { report.flags.has(place) == panel.at(place).is_out() }
  spec is_read_right = report.answer is some(answer)
    and report.flags.has(answer.place)
    and answer.amount == some(panel.at(answer.place).reading())
  spec next = standing.after(mark(panel, report))

  claim if not is_flagged_right { next == Standing { level: max(standing.level - 1, 1) } }
  claim if is_flagged_right and report.flags.is_empty() { next == standing }
  claim if is_flagged_right and not report.flags.is_empty() and not is_read_right {
    next == Standing { level: standing.level }
  }

  claim if is_flagged_right and is_read_right {
    half_steps(next) == min(half_steps(standing) + 1, 21)
  }
}

spec fn half_steps(standing: Standing) -> Int { 2 * standing.level + Int(standing.is_halfway) }

// A gauge that's out of service can't be flagged, so "everything" needn't include it.
pub proof fn flagging_everything_earns_nothing(standing: Standing, panel: Panel, report: Report) {
  require every place: Place { report.flags.has(place) or panel.is_tagged_at(place) }

  spec next = standing.after(mark(panel, report))
  claim next.level <= standing.level and not next.is_halfway
}

pub proof fn flagging_nothing_earns_nothing(standing: Standing, panel: Panel, report: Report) {
  require report.flags.is_empty()

  spec next = standing.after(mark(panel, report))
  claim next.level <= standing.level and (standing.is_halfway or not next.is_halfway)
}

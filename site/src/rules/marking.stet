// Compares what an operator flagged with what the panel showed.
import ./amount { Amount }
import ./instrument { DialId }
import ./panel { Panel }
import ./place { Place }
import ./reading { Verdict, judge }

pub type Outcome = caught | missed | false_alarm | quiet

table outcome_of(is_out: Bool, is_flagged: Bool) -> Outcome {
  true  | true  => :caught
  true  | false => :missed
  false | true  => :false_alarm
  false | false => :quiet
}

pub data Finding { place: Place, instrument: DialId, outcome: Outcome }
pub data Check { instrument: DialId, verdict: Verdict }

// There's a finding for each place, and a check of one reading if anything was flagged.
pub data Marks { findings: List<Finding>, check: Check? }

pub fn Marks.count(self, outcome: Outcome) -> Int {
  @findings.count(finding => finding.outcome == outcome)
}

pub fn Marks.has(self, outcome: Outcome) -> Bool {
  @findings.any(finding => finding.outcome == outcome)
}

pub data Answer { place: Place, amount: Amount? }
pub data Report { flags: List<Place>, answer: Answer? = none }

pub fn mark(panel: Panel, report: Report) -> Marks {
  claim result.findings.size == 12
  claim every place: Place {
    finding = result.findings[Int(place)]
    (is_out, is_flagged) = (panel.at(place).is_out(), report.flags.has(place))
    finding.place == place
      and finding.instrument == panel.at(place).instrument.id
      and (finding.outcome == :caught) == (is_out and is_flagged)
      and (finding.outcome == :missed) == (is_out and not is_flagged)
      and (finding.outcome == :false_alarm) == (is_flagged and not is_out)
  }

  // A gauge that was never noticed isn't held against the operator's reading of its scale.
  claim (result.check is not none)
    == (report.answer is some(answer) and report.flags.has(answer.place))

  // The answer is judged against the gauge that was asked about, and is put down to that one.
  claim if result.check is some(check) and report.answer is some(answer) {
    gauge = panel.at(answer.place)
    check.instrument == gauge.instrument.id
      and (check.verdict == :right) == (answer.amount == some(gauge.reading()))
      and (check.verdict == :unread) == (answer.amount is none)
  }

  Marks {
    findings: Place.all.map(place => find(panel, place, report.flags.has(place))),
    check: check_answer(panel, report),
  }
}

fn find(panel: Panel, place: Place, is_flagged: Bool) -> Finding {
  gauge = panel.at(place)
  Finding {
    place,
    instrument: gauge.instrument.id,
    outcome: outcome_of(gauge.is_out(), is_flagged),
  }
}

fn check_answer(panel: Panel, report: Report) -> Check? {
  answer = try report.answer
  if not report.flags.has(answer.place) { return none }
  gauge = panel.at(answer.place)
  Check { instrument: gauge.instrument.id, verdict: judge(gauge, answer.amount) }
}

// The gauges whose reading it's fair to ask for. If every flag is a false alarm, one of those is
// asked about, so that the question gives nothing away.
pub fn askable(panel: Panel, flags: [Place]) -> List<Place> {
  claim result.is_empty() == flags.is_empty()
  claim every place in result { flags.has(place) }
  claim if flags.any(place => panel.at(place).is_out()) {
    every place in result { panel.at(place).is_out() }
  }

  caught = flags.filter(place => panel.at(place).is_out())
  if caught.is_empty() { flags } else { caught }
}

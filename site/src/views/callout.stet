// What a gauge is ringed and labeled with on the panel. The review lists gauges by the same words.
import ../rules/marking { Outcome }

pub table Callout | label: Str {
  flagged         | "Flagged"
  in_range        | "In range"
  asked           | "This one"
  caught          | "Caught"
  missed          | "Missed"
  false_alarm     | "False alarm"
}

pub table callout_for(outcome: Outcome) -> Callout {
  :caught      => :caught
  :missed      => :missed
  :false_alarm => :false_alarm
  :quiet       => :in_range
}

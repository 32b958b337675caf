// Each instrument's record, in a table that can be sorted.
import fields
import extra/data_table { column }
import ../rules/instrument { Instrument }
import ../rules/logbook { Evidence }
import ../rules/source { Source }
import ../words { with_unit }

data Line {
  dial: Text,
  tick: Text,
  out_of_range: Int,
  missed: Int,
  asked: Int,
  misread: Int,
  false_alarms: Int,
}

Line is fields.Fields

fn line_for(instrument: Instrument, evidence: Evidence) -> Line {
  (noticing, reading) = (evidence.noticing_of(instrument.id), evidence.reading_of(instrument.id))
  Line {
    dial: instrument.label,
    tick: with_unit(instrument.step, instrument),
    out_of_range: noticing.chances(),
    missed: noticing.lapses,
    asked: reading.chances(),
    misread: reading.lapses,
    false_alarms: evidence.false_alarms_on(instrument.id),
  }
}

pub view DialTable(source: Source, evidence: Evidence) {
  live lines = source.instruments().map(instrument => line_for(instrument, evidence))
  live columns = [
    column("dial", "Dial"),
    column("tick", "One tick", sortable: false),
    column("out_of_range", "Out of range", numeric: true),
    column("missed", "Missed", numeric: true),
    column("asked", "Readings given", numeric: true),
    column("misread", "Misread", numeric: true),
    column("false_alarms", "False alarms", numeric: true),
  ]
  live table = data_table.table(@lines, line => line.dial, @columns, default_sort: "-missed")

  <data_table.Table table={@table} label="Dials" cards={false}/>
}

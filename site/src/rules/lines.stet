// A setup as twelve lines of text, to pass between computers.
import unicode
import ./design { Fault }
import ./draft { Draft }

pub fn write_lines(drafts: [Draft]) -> Text {
  drafts
    .map(it => "{it.name},{it.unit},{it.face},{it.start},{it.end},{it.worth},{it.low},{it.high}")
    .join("\n")
}

// This only finds the fields. What's in them is checked when they're saved.
pub fn read_lines(text: Str) -> List<Draft> {
  claim if succeeds { result.size == 12 }

  lines = text.lines().filter(line => not unicode.trim(line).is_empty())
  if lines.size != 12 {
    fail Fault { reason: "Twelve lines are needed, one for each gauge, and this has {lines.size}." }
  }

  var drafts = List<Draft>()
  for index, line in lines {
    drafts.push(read_line(line) else fail Fault {
      reason: "Each line needs eight fields, even if a limit is empty, and gauge {index + 1}'s doesn't have them.",
    })
  }

  drafts
}

// A spreadsheet's cell may have a comma in it, and a line of commas may be padded with tabs.
fn read_line(line: Str) -> Draft? {
  split_at(line, ',') else split_at(line, '\t') else split_at(line.replace("\t", ","), ',')
}

fn split_at(line: Str, separator: u8) -> Draft? {
  fields = line.split(separator).list().map(field => Text(unicode.trim(field)))
  [name, unit, face, start, end, worth, low, high] = fields else return none
  Draft { name, unit, face: face.lower_ascii(), start, end, worth, low, high }
}

// A setup as twelve lines of text, to pass between computers.
import unicode
import ./design { Fault }
import ./draft { Draft }

pub fn write_lines(drafts: [Draft]) -> Text { drafts.map(write_line).join("\n") }

fn write_line(draft: Draft) -> Text {
  Draft { name, unit, face, start, end, worth, low, high, is_tagged } = draft
  tag = if is_tagged { ",out" } else { "" }
  "{name},{unit},{face},{start},{end},{worth},{low},{high}{tag}"
}

// This only finds the fields. What's in the first eight is checked when they're saved.
pub fn read_lines(text: Str) -> List<Draft> {
  claim if succeeds { result.size == 12 }

  lines = text.lines().filter(line => not unicode.trim(line).is_empty())
  if lines.size != 12 {
    fail Fault { reason: "Twelve lines are needed, one for each gauge, and this has {lines.size}." }
  }

  var drafts = List<Draft>()
  for index, line in lines { drafts.push(read_line(line, index + 1)) }
  drafts
}

fn read_line(line: Str, number: Int) -> Draft {
  fields = fields_of(line) else {
    has_both = line.has(',') and line.has('\t')
    hint = if has_both { " Part them by commas or by tabs, never by both." } else { "" }
    fail Fault {
      reason: "Each line needs eight fields, even if a limit is empty, and gauge {number}'s doesn't have them. Only \"out\" may follow.{hint}",
    }
  }

  if fields.get(8) is some(ninth) and not ninth.is_empty() and not says_out(fields) {
    fail Fault { reason: "A ninth field must be \"out\" or empty, and gauge {number}'s isn't." }
  }

  [name, unit, face, start, end, worth, low, high, ..] =
    fields else panic("there are eight or nine")
  is_tagged = says_out(fields)
  Draft { name, unit, face: face.lower_ascii(), start, end, worth, low, high, is_tagged }
}

fn says_out(fields: [Text]) -> Bool { fields.get(8) is some(it) and it.equals_no_case_ascii("out") }

// A spreadsheet's cell may have a comma in it, and a line of commas may be padded with tabs.
fn fields_of(line: Str) -> List<Text>? {
  by_commas = split_at(line, ',')
  is_tabbed = by_commas.any(field => field.has('\t'))
  fields = if is_tabbed { split_at(line, '\t') } else { by_commas }

  // A comma at a cell's edge is a separator with its padding, so the line has both kinds.
  if fields.any(field => field.starts_with(",") or field.ends_with(",")) { return none }
  if fields.size is 8 | 9 { fields } else { none }
}

fn split_at(line: Str, separator: u8) -> List<Text> {
  line.split(separator).list().map(field => Text(unicode.trim(field)))
}

// However a plant's scale is made, its numerals have to be told apart.
import test_tabs { BrowserTab, css, open_tab }
import ../rules/amount { show }
import ../rules/instrument { Face }
import ./helpers/boxes { is_inside }
import ./helpers/eyes { attribute, places }
import ./helpers/fitter { open_form, paste }

with test_tabs

// Every length that a scale may have, with numerals of each width. The amounts are in hundredths.
fn scales() -> List<Text> {
  var found = List<Text>()
  for (start, step, span) in [
    (200_000, 25_000, 4),
    (200_000, 20_000, 5),
    (20_000, 2500, 4),
    (20_000, 2000, 5),
    (2050, 50, 4),
    (201, 10, 5),
    (2000, 250, 4),
    (0, 25, 4),
  ] {
    for last in 10..=30 {
      if last % span != 0 { continue }
      found.push(
        "{show(start)},{show(start + last * step)},{show(step)},,{show(start + span * step)}"
      )
    }
  }

  found
}

fn is_crowded(tab: BrowserTab, dial: Str) -> Bool {
  (boxes, casing) =
    (tab.bounding_boxes(css("{dial} .numeral")), tab.bounding_box(css("{dial} .casing")))
  any i, box in boxes {
    not is_inside(box, casing, slack: 0.0) or boxes[..i].any(other => other.overlaps(box))
  }
}

test "on every face and scale, no numeral overlaps another or leaves its dial" {
  set_time_limit(240s)
  (face, width) = (each(Face.all), each(320, 1600))
  tab = open_tab("/")
  tab.resize(width, 1000, pixel_ratio: 3.0)
  open_form(tab)
  var crowded = List<Text>()
  for some_scales in scales().chunks(12) {
    paste(
      tab,
      List.filled_by(12, i => "G{i},,{face.name},{some_scales[i % some_scales.size]}").join("\n"),
    )
    for i, scale in some_scales {
      if is_crowded(tab, "#preview-{places[i]}") { crowded.push(scale) }
    }
  }

  expect crowded == []
}

test "the practice panel's numerals are their full size" {
  tab = open_tab("/")
  for place in places {
    is_fan = tab.count(css("#{place} .fan")) == 1
    expect attribute(tab, "#{place} text:first-of-type", "font-size")
      == if is_fan { "16.00" } else { "18.00" }
  }
}

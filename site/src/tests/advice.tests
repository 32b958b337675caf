// What the advice names, and what it doesn't.
import test_tabs { css }
import ../rules/logbook { Entry }
import ../rules/marking { Answer }
import ../rules/place { Place }
import ../rules/samples { entry, head_loss_read_as, missed_of }
import ./history { report_on }

with test_tabs

const no_blind_spot = "No blind spot stands out yet. It takes three or more slips in one place, zone, dial or scale, at a rate well above that of the rest."

fn advice_on(entries: List<Entry>) -> List<Text> { report_on(entries).texts(css(".advice li")) }

test "someone who misses a lot, everywhere alike, has no blind spot" {
  missed = each(2, 3, 8)
  expect advice_on(Place.all.flat_map(place => missed_of(place, missed, 8))) == [no_blind_spot]
}

// On these panels Sludge bed is at c4.
test "a half against a sixth is just enough" {
  expect advice_on(missed_of(:c4, 4, 8) + missed_of(:a1, 2, 12)) == [
    "Look at the bottom right corner. You missed trouble there 4 times in 8.",
    "Watch the Sludge bed dial. You missed it 4 times in 8.",
  ]
  expect advice_on(missed_of(:c4, 4, 8) + missed_of(:a1, 2, 11)) == [no_blind_spot]
}

test "two misses aren't a blind spot" { expect advice_on(missed_of(:c4, 2, 2)) == [no_blind_spot] }

// Tank level is out at 85, and its ticks are worth five.
fn fives_misread(times: Size) -> List<Entry> {
  List.filled_by(4, i => {
    amount = if i < times { 8000 } else { 8500 }
    entry([:b3], [:b3], answer: Answer { place: :b3, amount })
  })
}

test "a scale is named only if it's misread much more than the others" {
  twos = List.filled(3, head_loss_read_as(4300)) + [head_loss_read_as(4600)]
  expect advice_on(twos + fives_misread(1))
    == ["Ticks worth two trip you up. You misread them 3 times in 4."]
  expect advice_on(twos + fives_misread(2)) == [no_blind_spot]
}

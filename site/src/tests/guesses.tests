// Catches on a panel with three or more false alarms are guesses.
import test_tabs { css }
import ../rules/logbook { Entry }
import ../rules/place { Place }
import ../rules/samples { entry }
import ./helpers/eyes { only_text }
import ./helpers/history { report_on }

with test_tabs

// On these panels Sludge bed is at c4.
fn missed_and_then_guessed() -> List<Entry> {
  List.filled(3, entry([:c4], [])) + List.filled(10, entry([:c4], Place.all))
}

test "flagging everything doesn't wipe out a blind spot" {
  tab = report_on(missed_and_then_guessed())
  expect only_text(tab, "#spot-c4 small") == "missed 3 of 3"
  expect tab.texts(css(".zones dd")) == ["missed 3 of 3", "not tested", "not tested"]
  expect tab.texts(css(".advice li")) == [
    "Look at the bottom right corner. You missed trouble there 3 times in 3.",
    "Watch the Sludge bed dial. You missed it 3 times in 3.",
  ]
  expect tab.texts(css("tbody tr:first-child :is(th, td)")).join("|")
    == "Sludge bed|0.25 m|3|3|0|0|0"
  expect tab.texts(css(".totals dd")) == ["10 of 13", "3", "0 of 0", "110"]
  expect only_text(tab, ".left-out")
    == "10 catches were left out of the advice, the map and the dial table. On a panel with three or more false alarms, a catch is only a guess."
}

test "a catch counts beside two false alarms" {
  tab = report_on([entry([:a1, :c4], [:a1, :b1, :b2])])
  expect tab.texts(css("#spot-a1 small, #spot-c4 small")) == ["missed 0 of 1", "missed 1 of 1"]
  expect only_text(tab, ".totals .caught dd") == "1 of 2"
  expect not tab.has_text(css(".report"), "left out")
}

test "a catch is left out beside three false alarms, and a miss isn't" {
  tab = report_on([entry([:a1, :c4], [:a1, :b1, :b2, :b3])])
  expect tab.texts(css("#spot-a1 small, #spot-c4 small")) == ["not tested", "missed 1 of 1"]
  expect only_text(tab, ".totals .caught dd") == "1 of 2"
  expect only_text(tab, ".left-out").starts_with("1 catch was left out")
}

import test_tabs { BrowserTab, css, open_tab, role, wait }
import ./eyes { Sight, only_text, value_under }
import ./operator { answer, asked_about, heading, open_troubled_panel, report, trouble_in }

with test_tabs

fn reach_question(tab: BrowserTab) -> Sight {
  trouble = trouble_in(open_troubled_panel(tab))
  report(tab, trouble)
  asked_about(tab, trouble)
}

test "the value that the needle was drawn at is the right answer" {
  tab = open_tab("/")
  sight = reach_question(tab)
  expect tab.count(css(".needle")) == 0 and only_text(tab, "#{sight.place} .tag") == "This one"
  answer(tab, sight.value)
  expect heading(tab) == "Caught, and read correctly" and tab.count(css(".wrong-needle")) == 0
}

test "a wrong answer is drawn beside the true needle, and the gauge still counts as caught" {
  tab = open_tab("/")
  sight = reach_question(tab)
  answer(tab, sight.high)
  expect heading(tab) == "Caught, but misread"
  expect only_text(tab, "#{sight.place} .tag") == "Caught"
  expect value_under(tab, ".lesson", ".wrong-needle") == sight.high
  expect value_under(tab, ".lesson", ".needle") == sight.value
}

test "an answer that's blank, off the scale or not a number isn't marked" {
  tab = open_tab("/")
  sight = reach_question(tab)
  for typed in ["", "-1", "601", "high", "99999999999999999999"] {
    tab.type(css("#reading"), typed)
    tab.press("enter")
    expect heading(tab) == "What did {sight.name} read?"
    if typed is "" | "-1" | "601" { expect tab.is_visible(css(".entry [role=alert]")) }
  }

  answer(tab, sight.value)
  expect heading(tab) == "Caught, and read correctly"
}

test "the question can be passed, even with something typed, but not by a double click" {
  tab = open_tab("/")
  sight = reach_question(tab)
  tab.click("I didn't read it")
  expect heading(tab) == "What did {sight.name} read?"
  tab.type(css("#reading"), "3")
  wait(1s)
  tab.click("I didn't read it")
  expect heading(tab) == "Caught, but not read"
}

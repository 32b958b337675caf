// The steps that an operator takes, for the page's tests.
import test_tabs { BrowserTab, css, wait }
import ./eyes { Sight, only_text, see_panel }

pub fn heading(tab: BrowserTab) -> Text { only_text(tab, ".desk h2") }

// Presses the main button, at a person's pace.
pub fn proceed(tab: BrowserTab) {
  wait(550ms)
  tab.click(css(".proceed"))
}

// Opens the next panel, and returns what it shows. The glance is still running.
pub fn open_panel(tab: BrowserTab) -> List<Sight> {
  proceed(tab)
  wait(1200ms)
  see_panel(tab)
}

// Ends the glance, and reports these gauges.
pub fn report(tab: BrowserTab, sights: [Sight]) {
  proceed(tab)
  for sight in sights { tab.click(css("#{sight.place}")) }
  proceed(tab)
}

// The gauge that the question is about.
pub fn asked_about(tab: BrowserTab, sights: [Sight]) -> Sight {
  sights.first_where(sight => heading(tab) == "What did {sight.name} read?")
    else panic("there's no question")
}

pub fn answer(tab: BrowserTab, value: F64) {
  tab.type(css("#reading"), value.to_fixed(2))
  tab.press("enter")
}

pub fn trouble_in(sights: [Sight]) -> List<Sight> { sights.filter(sight => sight.is_out()) }

// Plays a panel with no mistakes, and returns what it showed.
pub fn play_perfectly(tab: BrowserTab) -> List<Sight> {
  sights = open_panel(tab)
  trouble = trouble_in(sights)
  report(tab, trouble)
  if not trouble.is_empty() { answer(tab, asked_about(tab, trouble).value) }
  sights
}

// Plays a panel, and says that nothing was wrong.
pub fn play_without_flags(tab: BrowserTab) {
  _ = open_panel(tab)
  report(tab, [])
}

pub fn level(tab: BrowserTab) -> Text { only_text(tab, ".status-strip .level") }

// Passes any panels that have nothing wrong, and opens the first that has trouble.
pub fn open_troubled_panel(tab: BrowserTab) -> List<Sight> {
  loop {
    sights = open_panel(tab)
    if not trouble_in(sights).is_empty() { return sights }
    report(tab, [])
  }
}

// Catches the next trouble, and returns the gauge that's then asked about.
pub fn reach_question(tab: BrowserTab) -> Sight {
  trouble = trouble_in(open_troubled_panel(tab))
  report(tab, trouble)
  asked_about(tab, trouble)
}

// Finds the page's warnings, on whichever screens they show.
import test_tabs { BrowserTab, css, role }

pub type Warning = lost_record | broken_setup | failed_save

pub table wording_of(warning: Warning) -> Str {
  :lost_record  => "Your saved record couldn't be read, so the drill has started again at level 1."
  :broken_setup => "Your saved plant setup can't be used, so new rounds use the practice panel."
  :failed_save  => "Your changes couldn't be saved on this device"
}

pub const every_screen: List<Text> = ["My plant", "Blind spots", "Drill"]

// A screen is listed once for each time that it shows the warning. This leaves the drill showing.
pub fn screens_that_tell(tab: BrowserTab, warning: Warning) -> List<Text> {
  every_screen.flat_map(screen => {
    tab.click(role(:tab, screen))
    List.filled(times_told(tab, warning), screen)
  })
}

pub fn times_told(tab: BrowserTab, warning: Warning) -> Size {
  wording = wording_of(warning)
  match warning {
    :lost_record => tab.texts(css(".lost-record")).count(text => text == wording)
    :broken_setup => tab.texts(css(".broken-setup")).count(text => text == wording)

    // This is Stet's own notice, which has a button in it too.
    :failed_save => tab.texts(css("[role=alert]")).count(text => text.contains(wording))
  }
}

// Where a warning is drawn: once, in sight, and clear of the panel and the button.
import test_tabs { css, open_tab, wait }
import ./helpers/boxes { is_inside, shows_on_the_desk, shows_the_panel, windows, wrong_among }
import ./helpers/fitter { choose, open_form, open_plant, save_change }
import ./helpers/history { open_with_text }
import ./helpers/operator { heading, open_panel, play_without_flags }
import ./helpers/warnings { every_screen, screens_that_tell }

with test_tabs

test "each screen says once that a save failed, until one works" {
  tab = open_plant()
  tab.set_storage_full(true)
  save_change(tab, "a1", "Name", "Intake flow")
  tab.set_storage_full(false)
  expect screens_that_tell(tab, :failed_save) == every_screen
  open_form(tab)
  tab.click("Save")
  expect screens_that_tell(tab, :failed_save) == []
}

test "word that the browser can't save covers neither the panel nor the button, all round" {
  set_time_limit(240s)
  (width, height) = each((1280, 800), (1920, 950), (844, 340), (375, 600))
  tab = open_tab("/")
  tab.resize(width, height)
  tab.set_frame_rate(4)
  tab.set_storage_full(true)
  tab.click("Bare dials")
  tab.focus(css(".proceed"))
  while heading(tab) != "Round complete" {
    notice = tab.bounding_box(css("[role=alert]", showing: "couldn't be saved"))
    expect not tab.bounding_boxes(css(".board, .proceed")).any(box => box.overlaps(notice))
    expect notice.y > -1.0 and notice.y + notice.height < F64(height) + 1.0
    tab.press("enter")
    wait(2s)
  }
}

// Each thing that the page saves.
type Unsaved = dials | practice_panel | plant_panel | choice | setup

test "whatever couldn't be saved, the page says so, and no notice covers the panel or the button" {
  set_time_limit(360s)
  unsaved = each(Unsaved.all)
  tab = if unsaved is :dials | :practice_panel { open_tab("/") } else { open_plant() }
  tab.set_frame_rate(4)
  tab.set_storage_full(true)
  match unsaved {
    :dials => tab.click("Bare dials")
    :practice_panel | :plant_panel => play_without_flags(tab)
    :choice => choose(tab, "Practice panel")
    :setup => save_change(tab, "a1", "Name", "Intake flow")
  }

  for screen in ["Blind spots", "Drill"] { tab.click(screen) }
  _ = open_panel(tab)
  expect tab.count(css("[role=alert]"), showing: "couldn't be saved") == 1
  wrong = wrong_among(tab, windows() + [(320, 320), (412, 330)], window => {
    needed = tab.bounding_boxes(css(".board, .proceed")).filter(box => box.overlaps(window))
    not shows_the_panel(tab, window)
      or tab.bounding_boxes(css("[role=alert], [role=status]"))
        .any(notice => needed.any(box => box.overlaps(notice)))
  })

  expect wrong == []
}

test "in every window, word of a lost record is in sight, and covers none of the panel" {
  set_time_limit(240s)
  tab = open_with_text("not a record")
  is_glancing = each(false, true)
  if is_glancing { _ = open_panel(tab) }
  wrong = wrong_among(tab, windows(), window => {
    board = tab.bounding_box(css(".board"))
    tab.bounding_box(css(".lost-record")).overlaps(board)
      or not (is_inside(board, window) and shows_on_the_desk(tab, ".lost-record", window))
  })

  expect wrong == []
}

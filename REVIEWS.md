# Reviews

## 2027-01-09, at b33e21f

I drove the built page in Chromium, with real clicks, keys and pastes, and found two bugs. Both need unusual conditions. "The setup" below is the twelve lines in TICKET.md.

### Bugs

**1. A new scale that the browser couldn't save still costs the plant its record, once a panel is played.**

- Input: save the setup, and play seven panels to level 3. Fill the site's local storage with another key. (The page can't fill it alone, but another page at the same address could.) Change Raw turbidity's end to 60 and its name to "Raw turbidity2", so that the setup is longer. Press Save, and then Save and restart. The form says that the setup "lasts only until the page is closed". Play one panel, and reload.
- Right answer: the old setup, at level 3 with its seven panels. README.md restarts the record when a new face or scale is saved, and none was. changes.tests expects the same in "a new scale that the browser couldn't save costs no record", but plays no panel.
- What it did: the old setup is back, with an end of 50, at level 1 with no panels, and nothing says why. The operator did agree to a restart, but is left with neither the new scale nor the old record.

**2. A pasted line of seven tabbed fields is accepted with the wrong limits, if a number has a comma in it.**

- Input: paste the setup with tabs, and make its last line `Outlet flow⇥m³/h⇥round⇥0⇥2000⇥100⇥1,500`, where ⇥ is a tab. That's a spreadsheet's row for "min 1,500", once the tab at its end has been trimmed off. Press Save.
- Right answer: a refusal. README.md says that a pasted line needs all of its first eight fields. The same line is refused if it keeps its last tab, and so are seven fields with no comma.
- What it did: it said "Saved.", and the gauge's limits are 1 – 500. The warm-up then says "Outlet flow reads 300 m³/h, within 1 – 500."

### For the owner to decide

README.md or the ticket allows each of these, and I saw each one happen.

- **The advice can name a blind spot with nothing to compare it to.** With only the four corners in service, missing every other bad reading gives "Look at the corners of the panel", while the edges and the middle are "not tested".
- **A tagged gauge's advice hides a working gauge's.** With Outlet pH missed 5 of 5 and then tagged, and Raw flow missed 4 of 4, the advice is only to look at Outlet pH, which has no needle.
- **Crowded numerals get too small to read on a phone.** On a fan from 0 to 3000 with ticks worth 100, their font is 4 pixels in a window 375 wide, and 3 in one 320 wide. The setup's own are 5 to 6 there. The reading still has to be exact, and bare dials can only be judged by the numerals.
- **An older form undoes another tab's save, with no warning.** Tick a box in one tab. In a second, lower Filter 1 DP's high limit to 60 and save. Then save the first: the limit is 70 again, and both tabs say "Saved."
- **A record can be made to look better.** A reload while flagging drops the panel, with any miss on it. On a full record, one round of flagging everything pushed out the oldest eight panels, and the blind spot that they held, though it cost eight levels.
- **Nine or more tags are refused,** though the ticket sets no limit. This is README.md's open question.

### Tried, and found right

- 256 panels, on the practice panel and on plants with 2, 7 and 8 tags, read from the drawing and compared with a separate model: the needles' distance from the limits, the clean panels in each round, levels 1 to 10 and the four totals, across reloads. Level 10's glance lasted 3.0 seconds.
- Some 25 other pastes, with CRLF, a byte order mark, tabs, quotes, markup, odd numbers and bad ninth fields. Readings typed in English, German and French browsers. Typing in the middle of a name, and through an input method.
- Two tabs: a tag during a panel, a new scale and then the old one during a round, an erase, and coming back by the Back button. Saving tags with storage full.
- Scales at the edges of the rules, a full record of 120 panels, a round on a phone 320 pixels wide, and Caps Lock. In eight windows, a double click on Save or Erase can't land on the dialog's yes.

No other browser was tried, and no real phone.

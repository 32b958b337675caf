# Reviews

## 2027-01-09, at b33e21f

I drove the built page in Chromium, with real clicks, keys and pastes, and found two bugs. Both need unusual conditions. "The setup" below is the twelve lines in TICKET.md.

### Bugs

**1. A new scale that the browser couldn't save still costs the plant its record, once a panel is played.**

- Input: save the setup, and play seven panels to level 3. Fill the site's local storage with another key. (The page can't fill it alone, but another page at the same address could.) Change Raw turbidity's end to 60 and its name to "Raw turbidity2", so that the setup is longer. Press Save, and then Save and restart. The form says that the setup "lasts only until the page is closed". Play one panel, and reload.
- Right answer: the old setup, at level 3 with its seven panels. README.md restarts the record when a new face or scale is saved, and none was. changes.tests expects the same in "a new scale that the browser couldn't save costs no record", but plays no panel.
- What it did: the old setup is back, with an end of 50, at level 1 with no panels, and nothing says why. The operator did agree to a restart, but is left with neither the new scale nor the old record.

**2. A pasted line of seven tabbed fields is accepted with the wrong limits, if a number has a comma in it.**

- Input: paste the setup with tabs, and make its last line `Outlet flow⇥m³/h⇥round⇥0⇥2000⇥100⇥1,500`, where ⇥ is a tab. That's a spreadsheet's row for "min 1,500", once the tab at its end has been trimmed off. Press Save.
- Right answer: a refusal. README.md says that a pasted line needs all of its first eight fields. The same line is refused if it keeps its last tab, and so are seven fields with no comma.
- What it did: it said "Saved.", and the gauge's limits are 1 – 500. The warm-up then says "Outlet flow reads 300 m³/h, within 1 – 500."

### For the owner to decide

README.md or the ticket allows each of these, and I saw each one happen.

- **The advice can name a blind spot with nothing to compare it to.** With only the four corners in service, missing every other bad reading gives "Look at the corners of the panel", while the edges and the middle are "not tested".
- **A tagged gauge's advice hides a working gauge's.** With Outlet pH missed 5 of 5 and then tagged, and Raw flow missed 4 of 4, the advice is only to look at Outlet pH, which has no needle.
- **Crowded numerals get too small to read on a phone.** On a fan from 0 to 3000 with ticks worth 100, their font is 4 pixels in a window 375 wide, and 3 in one 320 wide. The setup's own are 5 to 6 there. The reading still has to be exact, and bare dials can only be judged by the numerals.
- **An older form undoes another tab's save, with no warning.** Tick a box in one tab. In a second, lower Filter 1 DP's high limit to 60 and save. Then save the first: the limit is 70 again, and both tabs say "Saved."
- **A record can be made to look better.** A reload while flagging drops the panel, with any miss on it. On a full record, one round of flagging everything pushed out the oldest eight panels, and the blind spot that they held, though it cost eight levels.
- **Nine or more tags are refused,** though the ticket sets no limit. This is README.md's open question.

### Tried, and found right

- 256 panels, on the practice panel and on plants with 2, 7 and 8 tags, read from the drawing and compared with a separate model: the needles' distance from the limits, the clean panels in each round, levels 1 to 10 and the four totals, across reloads. Level 10's glance lasted 3.0 seconds.
- Some 25 other pastes, with CRLF, a byte order mark, tabs, quotes, markup, odd numbers and bad ninth fields. Readings typed in English, German and French browsers. Typing in the middle of a name, and through an input method.
- Two tabs: a tag during a panel, a new scale and then the old one during a round, an erase, and coming back by the Back button. Saving tags with storage full.
- Scales at the edges of the rules, a full record of 120 panels, a round on a phone 320 pixels wide, and Caps Lock. In eight windows, a double click on Save or Erase can't land on the dialog's yes.

No other browser was tried, and no real phone.

## 2027-01-09, at 7df27f2

I drove the built page in Chromium, and looked where the review above didn't. I found two more bugs, both in what can be seen during a glance, and neither in an ordinary window with storage working. The code hasn't changed since that review, and I didn't try its two bugs again.

### Bugs

**3. In a short, narrow window, the page scrolls most of the panel away just as each glance begins.**

- Input: a window 412 by 330 pixels, about what a phone's browser has in split screen. Start a round, and touch nothing during the glance.
- Right answer: the panel stays in view. SPEC.md says that the page shows the panel for a few seconds. It's 320 pixels high, so it fits, and it's wholly in view during "Get ready".
- What it did: as the shutter opened, the page scrolled down 207 pixels to "I've seen enough", leaving only the bottom row in sight. It did so on all eight panels of a round, with the clock running, so the operator has to scroll back each time. Flagging all the trouble that was in sight gave "Caught 2 of 8" and "Never noticed 6".
- The top two rows also go at 360 by 340, 479 by 320, and 320 by 256 (a window of 1280 by 1024, zoomed to 400%). At 412 by 350, 44 pixels of the top row go. At 480 by 320 nothing moves.

**4. If the browser can't save, the notice that says so hides two gauges' limits during the glance.**

- Input: block site data in the browser's settings, and open the page in a window 1280 by 800. Turn on Bare dials, and start a round without dismissing the notice.
- Right answer: all twelve gauges show their limits, as SPEC.md says. On bare dials there's nothing else to judge by.
- What it did: "Your changes couldn't be saved on this device" covered the limits of the last two gauges in the bottom row, panel after panel. On one, Pump head was among them, and read 2 against a hidden 3.5 – 8.5. It's the same at 1920 by 950 and 844 by 340, and at 375 by 600 it covers the button that moves on. This one is small, since the notice stays away once it's dismissed.

### For the owner to decide

Nothing in README.md or the ticket rules these out, and I saw each one happen.

- **A long outage erases a gauge's blind spot.** Outlet pH was missed 12 times in 12, and was then tagged for 120 panels. Once untagged it was "not tested", with no advice. README.md chooses this, but the ticket says that Blind spots keeps a tagged gauge's past figures and advice.
- **Luck can name a blind spot on a full record, and not only on a short one.** A player that missed 30% of all trouble at random was told to watch a place or a dial on 3 of 42 records, each of 120 panels.
- **The paste box keeps old lines, and one key there puts them back in the form.** Copy the setup, then tag a gauge, change a limit and save. The box still has the old lines, beside "Copied the form's twelve lines." Pressing Enter in it fills the form from them, though nothing is lost until Save.
- **The letter keys do nothing on a Russian layout, or with Shift held.** On a French one they go by the letter, so the top left key flags the middle row.
- **In high contrast mode, the chart of levels is blank,** and so are the level's lamps and the scales' bars. The dials and the figures can still be read.

### Tried, and found right

- 304 panels on the practice panel, and 304 on a plant with two tags, with misses, guesses, misreadings and passes. The map, zones, scales, dial table and advice matched a separate model of the last 120, and each review's counting and named slip added up.
- 1,600 more deals from those records. No two were alike, no tagged gauge had trouble on the 400 plant panels that had one bad reading, and each place's share of such trouble was close to its tickets.
- 28 pairs of odd names, 21 odd numbers in the form, Arabic and Hebrew names on the panel, and pastes of up to 60,000 lines. Sixteen spellings of a reading, in each of eight locales: none was taken for another number, though `0.250` is refused.
- A glance in 35 other windows, from 320 by 454 to 2560 by 1300. A second press on "Finish the round" can't land on an option, in the five sizes that I tried.
- Storage that's blocked, cleared during a panel or cut short. Leaving by a link during a glance, the Back button with its cache off, and a reload, Escape or a held Enter at the restart's dialog. Another tab's save while a reading is half typed.
- Three tabs that finish a panel 5 milliseconds apart all count. When a script finished all three at the same instant, one or two panels were lost. No operator could do that, so I don't count it as a bug.

No other browser was tried, and no real phone. Windows, touches, keyboard layouts and high contrast were emulated.

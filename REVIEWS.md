# Reviews

## 2027-01-08, at c9c1869

Two small bugs, both in what the page says. None was found in the spec's three rules, the score or
the forecast.

**What was tried,** on the built page in Chromium:

- 227 random shifts on 14 nights, including the last, were compared with a separate model that was
  given the same passes, pictures, rain and noise. They had Gives, handovers, Cancels, moves, jams and
  requests, often at the same moment. The scores, queues, piece maps, requests, overflow times and
  1,125 figures on Gives, choices and Cancels all agreed.
- Whole nights at 10×, at widths of 360, 390 and 1280 px. Double clicks, a held Enter, shortcuts in
  menus, fields and dialogs, a drag while a file is cleared, and dawn over an open file or menu.
- Reloads, several tabs, 15 odd or broken saves, and a save with 4,000 orders, which opened in a second.

No other browser was tried, nor a screen reader or a real phone.

### Bugs

1. **A Give button's tip keeps an old forecast while the clock runs.**
   - Input: on night 1, play at 1× with no orders. At 22:08:00, Tab to "Give to Floe", and leave the
     focus there until 22:09:40.
   - Right answer: "Pictures lost by dawn: 7 if you do, 7 if you don't". By then a Give saves no
     picture, and the button itself says +0★.
   - What it did: the tip still said "6 if you do, 7 if you don't". It goes wrong with a mouse too.
     Rest it on the button from 22:07:00, and at 22:08:25 the tip says "7 if you do", where the right
     figure is 6 and the button says +4★.
2. **The heading says that a satellite with no files is sending.**
   - Input: on night 1, pause at 22:11:15, when the heading is "Petrel has nothing left to send". Jam
     the dish.
   - Right answer: a heading that doesn't say it is sending, such as "Jammed". Petrel's card says
     "Nothing on board.", so this jam is losing no pieces.
   - What it did: "Jammed, and Petrel is sending to nobody".

### For the owner to decide

- **Request now is disabled more often than not.** The ticket gives it to any file with missing pieces,
  and README.md asks about the two exceptions. On night 1 at 22:05:00, Amber Shoals has 1 piece missing
  and 12 requested, and the button says "Other pieces have to be sent first." Over that night on
  autopilot, this is so for 59% of the time that the served satellite's first file has red pieces. It
  is also disabled while the dish isn't serving the satellite.
- **Only one refused save is sure to be kept.** Open `{"night_number":7,"now":99999}`, and later
  `{"night_number":8,"now":99999}`. The second replaces the first in `shift.unread`, and the page can
  restore neither. It would take a hand-edited save, or a return to an older page.
- **A long request is partly hidden.** On night 10 at 02:42:00, open Flint Mesa. On a phone, about half
  of its request shows, and the rest has to be scrolled in a box under three lines high.
- **Two satellites' labels can overlap,** as Barley's and Squall's do on night 1 at 22:51:50.

You have already chosen to keep these. They were tried again, and can still cost her something.

- One key in a forgotten tab replaces the saved shift. Work night 6 in a second tab, close it, and press
  J in a tab that was left on night 5. New tabs open night 5, and night 6 is gone without a warning.
- While the dish is jammed every Give says +0★, though it may gain or cost stars once the dish is freed.
- The clock runs while a file is open, and P does nothing there. So to pause for that file's Request
  now, she has to close it first.

## 2027-01-08, a second look, at b16d10c

Three small bugs, all of layout on a small screen. No wrong figure, lost shift or crash was found.
The code hasn't changed since the review above, so its two bugs are still open.

**What was tried,** on the released page in Chromium, where that review hadn't looked:

- 12 nights were played a step at a time, with random Gives, handovers and moves. What the Passes panel
  foretold came true: 204 "gets" times, 99 of "Has priority", 85 times for a handover to happen or lapse,
  and the signal chart at every step of contact. The dawn report agreed with the timeline, the gallery
  and the queues. At 60 pauses, the panels' words, charts and pictures were the same after a reload.
- The log's search, with odd text, and its filter, on a running clock and into the next night. The
  overflow alarms added up to the pictures lost on three nights.
- Reordering by touch and by keyboard, with a skip or a new night in mid-move. Slow clicks on a running
  clock. Screens from 320 px wide, phones on their side, and high-contrast colors.
- Blocked storage, full storage, Back, and a restart of the browser. Over 31 nights in one tab, the heap
  went from 14 to 16 MB. With the processor slowed six times, a list of handovers opened in 0.7 s.

Phones and touch were emulated. No other browser was tried, nor a screen reader.

### Bugs

1. **On a short screen, the dawn report opens scrolled past the result.**
   - Input: on a phone on its side (844 × 390), play night 1 to 04:00.
   - Right answer: it opens on "Night 1 is over", the 48★ and the verdict, which are what it is for.
   - What it did: it opened at its foot, on five rows of numbers with no column headings, and the
     buttons. She has to scroll up to learn how she did. Upright at 375 × 553, the title and the score
     are hidden too. It is right at 360 × 640.
2. **At 320 px wide, the clock loses its first digit.**
   - Input: on a touch screen of 320 × 568, look at night 1, paused at 22:04:00.
   - Right answer: "22:04:00", since passes, handovers and overflows are all given by the clock.
   - What it did: it read "2:04:00", which looks like another hour of the same shift. The bar can't be
     scrolled, and its 10× button is cut off too. It fits at 360 px.
3. **At 320 px wide, planning a handover pushes every figure out of its list.**
   - Input: on that screen and at that time, tap Floe's Hand over, choose "When Petrel is empty", and tap
     Hand over again.
   - Right answer: each choice shows its stars, as it did the first time. README.md says that "each
     choice says what it would gain or cost".
   - What it did: each showed only "+", until the list was scrolled sideways. They show at 360 px.

### For the owner to decide

- **A finger can't read the timeline's overflow marks.** Neither a tap nor a long press shows the
  "03:13: no room for Point Verity" that a mouse gets. A recorder's card names only its next overflow, so
  on a phone she can't see which pictures the later ones will lose.
- **"Send first" drops the keyboard's focus.** On night 1 at 22:04:00, press Enter on Windward Cays'
  arrow. The file moves and nothing has the focus. The next Tab goes to Squall's queue, past Petrel's.
- **An open file also starts at its foot on a short screen.** At 667 × 375, the title of Amber Shoals and
  the top half of its map are out of view. That does put Request now in reach.
- **The log's filter outlasts its night.** Filter by Overflow and start the next night, and the log says
  "No results". It does offer to clear the filter.

# Reviews

## 2027-01-08, at c9c1869

Two small bugs, both in what the page says. None was found in the spec's three rules, the score or
the forecast.

**What was tried,** on the built page in Chromium:

- 227 random shifts on 14 nights, including the last, were compared with a separate model that was
  given the same passes, pictures, rain and noise. They had Gives, handovers, Cancels, moves, jams and
  requests, often at the same moment. The scores, queues, piece maps, requests, overflow times and
  1,125 figures on Gives, choices and Cancels all agreed.
- Whole nights at 10×, at widths of 360, 390 and 1280 px. Double clicks, a held Enter, shortcuts in
  menus, fields and dialogs, a drag while a file is cleared, and dawn over an open file or menu.
- Reloads, several tabs, 15 odd or broken saves, and a save with 4,000 orders, which opened in a second.

No other browser was tried, nor a screen reader or a real phone.

### Bugs

1. **A Give button's tip keeps an old forecast while the clock runs.**
   - Input: on night 1, play at 1× with no orders. At 22:08:00, Tab to "Give to Floe", and leave the
     focus there until 22:09:40.
   - Right answer: "Pictures lost by dawn: 7 if you do, 7 if you don't". By then a Give saves no
     picture, and the button itself says +0★.
   - What it did: the tip still said "6 if you do, 7 if you don't". It goes wrong with a mouse too.
     Rest it on the button from 22:07:00, and at 22:08:25 the tip says "7 if you do", where the right
     figure is 6 and the button says +4★.
2. **The heading says that a satellite with no files is sending.**
   - Input: on night 1, pause at 22:11:15, when the heading is "Petrel has nothing left to send". Jam
     the dish.
   - Right answer: a heading that doesn't say it is sending, such as "Jammed". Petrel's card says
     "Nothing on board.", so this jam is losing no pieces.
   - What it did: "Jammed, and Petrel is sending to nobody".

### For the owner to decide

- **Request now is disabled more often than not.** The ticket gives it to any file with missing pieces,
  and README.md asks about the two exceptions. On night 1 at 22:05:00, Amber Shoals has 1 piece missing
  and 12 requested, and the button says "Other pieces have to be sent first." Over that night on
  autopilot, this is so for 59% of the time that the served satellite's first file has red pieces. It
  is also disabled while the dish isn't serving the satellite.
- **Only one refused save is sure to be kept.** Open `{"night_number":7,"now":99999}`, and later
  `{"night_number":8,"now":99999}`. The second replaces the first in `shift.unread`, and the page can
  restore neither. It would take a hand-edited save, or a return to an older page.
- **A long request is partly hidden.** On night 10 at 02:42:00, open Flint Mesa. On a phone, about half
  of its request shows, and the rest has to be scrolled in a box under three lines high.
- **Two satellites' labels can overlap,** as Barley's and Squall's do on night 1 at 22:51:50.

You have already chosen to keep these. They were tried again, and can still cost her something.

- One key in a forgotten tab replaces the saved shift. Work night 6 in a second tab, close it, and press
  J in a tab that was left on night 5. New tabs open night 5, and night 6 is gone without a warning.
- While the dish is jammed every Give says +0★, though it may gain or cost stars once the dish is freed.
- The clock runs while a file is open, and P does nothing there. So to pause for that file's Request
  now, she has to close it first.

# Satellite Pass Console

Work the night shift at a ground station with one dish. Five invented satellites photograph coasts,
storms, wildfires, sea ice and farmland, and each can be heard only for the ten minutes or so that it
is overhead. Get their pictures home before their recorders fill.

    stet run --watch    # serves the page, and prints its address
    stet release        # writes the site to site/dist

The page is written in Stet and has no server. Stet's pages are experimental, and this one has been
tried only in Chromium.

## Using it

The station runs by itself, and stays with whichever satellite rose first. A picture that gets home
adds its stars to the score, and one that finds its recorder full takes them away. Try to beat the
autopilot by 04:00.

- **Give a pass** to another satellite, in advance or halfway through. The button says what that
  would gain or cost, and its tip says how many pictures would be lost by dawn. Both follow the clock.
  Click the timeline to plan later passes.
- **Hand over** to a pass later: at a whole minute, or when another satellite's recorder is empty. It
  then acts as Give would. Each choice says what it would gain or cost, and so does Cancel. A pass has
  one waiting handover at most, which lapses if either satellite sets while it waits.
- **Reorder downloads** by dragging a file, or with its arrow. Click a file to see its pieces.
- **Request now**, in a file's panel, sends a repeat request for its red pieces at once, even while
  paused. A request reaches only the satellite that the dish is serving, and can't be made while any
  of the file is unsent or requested. At those times the button is disabled, and says why. The file
  keeps its place in the queue, and the automatic requests keep their times.
- **Jam the dish.** The satellite goes on sending, and the hole has to be requested afterward.
  The heading says that it is "sending to nobody" until it sets or has no unsent or requested piece.
- <kbd>P</kbd> pauses, <kbd>N</kbd> skips to the next pass, <kbd>J</kbd> jams and <kbd>?</kbd> opens
  the guide. The clock hurries while the sky is empty, and waits while the guide or a list of handovers
  is open, or you are being asked whether to leave the shift.

These hold for the whole page.

- What it says about the station is true at the time on its clock, whether that is running or paused.
- On any screen from 320 px wide, upright or on its side, the clock and each handover's figure can be
  read whole.
- Whatever opens over the page opens at its title, and only the newest alarm shows above it.

The brief left these open, so they are this page's choices.

- Automatic repeat requests go up when a contact begins and once a minute after that, for each file
  that has holes and nothing left to send.
- Request now stops working as soon as the dish is jammed or the satellite sets. After a Give, it works
  until the dish moves. The log has two lines for it: her order, and then the request.
- A full recorder loses the new picture, and keeps the old ones.
- A night follows from its number. The forecast plays it through, rain, noise and waiting handovers
  included, so it is exact until the next order.
- The forecast stops at 04:00, so a recorder that will be nearly full at dawn says "No overflow ahead
  on this plan".
- The forecast takes a jam to last until it is freed, so while the dish is jammed every Give, choice
  and Cancel says +0★.
- The dish acts once every 5 seconds, and the heading says what it did last. But a jam shows as soon as
  it is ordered, and the lock, the beam and the signal end as soon as the satellite sets.
- The clock runs while a file is open, so that its pieces can be watched as they arrive.
- Handovers that are due together happen in the order planned, before any order at that time. A jam
  doesn't delay one, and Give cancels none.
- A handover that will lapse says when, and has no mark on its chart.
- A reload brings back that tab's own shift, paused. A new tab picks up the shift that moved last,
  which is the only one that outlasts its tab. If the browser won't save, the top bar says so.
- A save is a night's number, its time and its orders. It has no version, because a change to the page
  must leave an old save's history as it was.
- An order has to come during the shift, and give a pass that hasn't set, plan a handover that its
  pass's list offers, cancel one that is waiting, move a file among its own recorder's, request a file
  whose button is enabled, jam a free dish or free a jammed one. A save with any other order, or with
  its orders out of time order, is refused. The page then says so and starts night 1, and keeps that
  save in the browser's storage as `shift.unread`.

## The rules, and what is proved

The rules are in site/src/rules. The proofs are about the simulated station, on every night and after
any orders. Its time moves in steps of 5 seconds, and it writes what happens in a journal, from which
the log is made.

Three gaps apply to every rule below.

- **All that the page shows is only tested.** That includes the score, the stars on each button, the
  log's words and the charts. How the pictures and the scenery look was judged by eye.
- **That her orders are accepted is only tested,** as is turning a click or a drag into an order. The
  proofs say what an accepted order does, and rule out some bad ones. They would still hold if a good
  one were refused, on the page or in a save.
- **The proofs don't rule out a crash or a hang.**

**The dish serves one satellite at a time, with turning time between them** (dish, aim, station).

- Proved: any two contacts are at least 20 seconds apart, and far enough apart to turn from one to the
  other at 2° a second on each axis. The dish never moves faster than that, and stays still while it is
  jammed. When free, it is assigned to the pass that was given or handed over last, for as long as that
  is up. It serves a satellite only while it points at it, and no piece arrives from any other.
- Only tested: that the dish does get there and lock on, which pass it picks at other times, and that
  the tracks are true orbits.

**A handover happens once, at its moment** (handovers, station, watch).

- Proved: a pass has one waiting at most. Unless it is canceled or replaced, it happens or lapses on the
  first step that it should, and is written in the journal, even during a jam. Those that happen change
  which pass has priority just as Gives would, in the order planned. A pass's list has just the choices
  that are possible. Given their gains, the best is the first that gains most, if any gains.
- Only tested: that the whole night ends as it would with Gives pressed by hand, the order of the list,
  the time in a pass's row, and "Has priority".

**A file is cleared only after every piece is on the ground** (recorder, pieces, station, night, watch).

- Proved: every cleared file has all its pieces. A piece that is sent is received just when the dish is
  serving its satellite and the signal is above the noise. A satellite sends only while it is up. Height
  never hurts the signal, and rain never helps it.
- Proved: a satellite counts as "sending to nobody" only while the dish is jammed, and the satellite is
  up and has an unsent or requested piece.
- Only tested: the figures for signal and rain, that two pieces are sent on each step, that a file is
  cleared as soon as it is whole, and that "sending to nobody" is said just when a jam is losing pieces
  of a file on board.

**Files come down in the operator's order** (recorder, station).

- Proved: a file that she moves lands just before the one that she named, or last. The rest keep their
  order, as they do when a file is recorded or cleared. Each piece that is sent is from the first file
  that has one to send.

**Repeat requests name exactly the missing pieces** (pieces, recorder, station, watch).

- Proved: each request names every piece of its file that isn't on the ground and no other, and just
  those are marked to be sent again. Requests go only to the satellite that is being served.
- Proved of automatic requests: they go when a contact begins and every 60 seconds after that, whatever
  she has asked for. Each of that satellite's files that has holes and nothing left to send gets one.
- Proved of Request now: an accepted press writes her order and then one request for that file, at once.
  It moves no file and changes no other. It is refused while the dish is jammed, or once the satellite
  has set.
- Only tested: that no request is written twice, and putting a request into words.

**No picture goes astray** (station, recorder, journal).

- Proved: each picture goes to its own satellite's recorder, once, when it is taken. From then on it is
  on board, cleared or lost, and just one of those. It is lost just when it doesn't fit, and no recorder
  holds more than its capacity.
- This relies on the night's pictures being in time order, which is checked as each night is made.

**The journal agrees with the recorders** (journal, station).

- Proved: its Recorded, Overflow and Cleared entries are just the pictures that each recorder kept, lost
  and cleared, in that recorder's order. So are the lists behind the gallery and the overflow alarm. Each
  entry has the time at which it was written, and none is changed later.

**The forecast is exact until the next order** (watch, history, forecast).

- Proved: if no more orders are given, the station at 04:00 is just the one that was forecast, with the
  same pictures home and lost. A recorder's next overflow is the first that is still to come in that
  forecast.
- Only tested: that the stars on a Give, a handover choice or a Cancel are what pressing it would gain
  or cost, and a recorder's time "without the dish". To save work, the stars on a Give or a Cancel may
  be worked out as if it were pressed later. It isn't proved that the night then ends the same, or that
  such a Give stays ahead of a waiting handover.

**A save opens just when a shift could have made it** (watch).

- Proved: a save's orders are held to the same rule as orders on the page, and it opens with the same
  station as its shift had. Its orders are in time order and inside the shift. None names a pass that
  isn't there, or moves another satellite's picture. None plans a handover for a time that had already
  come, or at which its pass isn't up.
- Only tested: the rest of the rule for orders, writing a save as text and reading it back, which save
  a tab opens, and that saves from older pages keep their history and score.

To check the proofs and run the tests:

    stet prove --thorough
    stet test --thorough --scripts

## The code

In site/src, rules/ is the simulation, state/ holds the shift and its clock, views/ has the panels,
and drawing/ has the dish's geometry and paints the pictures. Two files in rules/ are only for the
proofs: history.stet says what a night and its orders add up to, and station_terms.stet has the terms
of the station's claims.

The page uses Stet's look, icons, sortable lists, data tables, dialogs, menus, toasts, tooltips and
shortcuts. It leaves out tabs and panes, since an operator watches all the panels at once and they
have to stack on a phone. It leaves out zoomable, since the timeline has a close-up of its own and the
pictures have no more detail to show. The list of handovers is a dialog and not a menu, since the
clock and the shortcuts have to wait while it is open, and a menu with a button doesn't say when it is.
A Give's tip is a hover card, since a tooltip keeps the words that it opened with.

# Satellite Pass Console

Work the night shift at a ground station with one dish. Five invented satellites photograph coasts,
storms, wildfires, sea ice and farmland, and each can be heard only for the ten minutes or so that it
is overhead. Get their pictures home before their recorders fill.

    stet run --watch    # serves the page, and prints its address
    stet release        # writes the site to site/dist

The page is written in Stet and has no server. Stet's pages are experimental, and this one has been
tried only in Chromium.

## Questions for the owner

The ticket gives Request now to any file with missing pieces. In two cases a press would break a rule
that must always hold, so the rule is kept, and the button is disabled and says why. Either could be
allowed later without harming a save, but couldn't then be taken back.

- **Should a request reach a satellite that the dish isn't serving?** It doesn't, since the one dish
  serves one satellite at a time, and none while it is jammed or turning. The automatic requests
  start again with its next contact.
- **Should she be able to ask while some of the file is still unsent or requested?** She can't, since a
  request names every piece that isn't on the ground, and the red ones would be only some of those.

## Using it

The station runs by itself, and stays with whichever satellite rose first. A picture that gets home
adds its stars to the score, and one that finds its recorder full takes them away. Try to beat the
autopilot by 04:00.

- **Give a pass** to another satellite, in advance or halfway through. The button says what that
  would gain or cost. Click the timeline to plan later passes.
- **Hand over** to a pass later: at a whole minute, or when another satellite's recorder is empty. It
  then acts as Give would. Each choice says what it would gain or cost, and so does Cancel. A pass has
  one waiting handover at most, which lapses if either satellite sets while it waits.
- **Reorder downloads** by dragging a file, or with its arrow. Click a file to see its pieces.
- **Request now**, in a file's panel, sends a repeat request for its red pieces at once, even while
  paused. The dish has to be serving its satellite, and the file must have nothing left to send. The
  file keeps its place in the queue, and the automatic requests keep their times.
- **Jam the dish.** The satellite goes on sending, and the hole has to be requested afterward.
- <kbd>P</kbd> pauses, <kbd>N</kbd> skips to the next pass, <kbd>J</kbd> jams and <kbd>?</kbd> opens
  the guide. The clock hurries while the sky is empty, and waits while the guide or a list of handovers
  is open, or you are being asked whether to leave the shift.

The brief left these open, so they are this page's choices.

- Automatic repeat requests go up when a contact begins and once a minute after that, for each file
  that has holes and nothing left to send.
- Request now stops working as soon as the dish is jammed or the satellite sets. After a Give, it works
  until the dish moves. The log has two lines for it: her order, and then the request.
- A full recorder loses the new picture, and keeps the old ones.
- A night follows from its number. The forecast plays it through, rain, noise and waiting handovers
  included, so it is exact until the next order.
- The forecast stops at 04:00, so a recorder that will be nearly full at dawn says "No overflow ahead
  on this plan".
- The forecast takes a jam to last until it is freed, so while the dish is jammed every Give, choice
  and Cancel says +0★.
- The clock runs while a file is open, so that its pieces can be watched as they arrive.
- Handovers that are due together happen in the order planned, before any order at that time. A jam
  doesn't delay one, and Give cancels none.
- A handover that will lapse says when, and has no mark on its chart.
- A reload brings back that tab's own shift, paused. A new tab picks up the shift that moved last,
  which is the only one that outlasts its tab. If the browser won't save, the top bar says so.
- A save is a night's number, its time and its orders. It has no version, because a change to the page
  must leave an old save's history as it was.
- An order has to come during the shift, and give a pass that hasn't set, plan a handover that its
  pass's list offers, cancel one that is waiting, move a file among its own recorder's, request a file
  whose button is enabled, jam a free dish or free a jammed one. A save with any other order, or with
  its orders out of time order, is refused. The page then says so and starts night 1, and keeps that
  save in the browser's storage as `shift.unread`.

## The rules, and what is proved

The rules are in site/src/rules, which has no vars or views. The page keeps its whole shift in one
`Watch`, and what follows is proved of the station in it, for every night and any orders. The proofs
cover calls that return, and don't say that nothing panics.

**The dish serves one satellite at a time, with turning time between them** (dish, aim, station).
Any two contacts are at least 20 seconds apart, and far enough apart to turn from one to the other at
2° a second on each axis. The dish never moves faster than that, and stays still from an order to jam
it until an order to free it. When it is free it goes to the pass that the plan picks, which is the
one that was given or handed over last for as long as that is up. It serves a satellite only while it
points at that satellite's place on its track, and on each tick no other satellite gains a piece on
the ground. That the tracks are true orbits, that the dish does get there and lock on, and the plan's
other choices are only tested.

**A handover happens once, at its moment** (handovers, station, watch). A pass has one waiting at most.
It waits until it is canceled or replaced, or until the first step on which it is due or lapses, and no
longer. That step writes it in the journal, jammed or not. Those that happen change the plan just as
Gives would, in the order planned, and move no dish or file by themselves. A pass's list has just the
choices that are possible, and the best is the first that gains most, if any gains. That the whole
night then ends as it would with Gives pressed by hand is only tested, against a plain model on
generated nights and orders. So are the order of the list, the time in a pass's row, and "Has
priority".

**A file is cleared only after every piece is on the ground** (recorder, pieces, station, night).
Every cleared file has all its pieces. Sending changes one piece of one file, which counts as received
just when the dish is serving its satellite and the signal, at that height and in that rain, is above
the noise. A satellite sends only while it is up. Height never hurts the signal, and rain never helps
it. The figures for signal and rain, that two pieces are sent on each tick, and that a whole file is
cleared at once, are only tested.

**Files come down in the operator's order** (recorder, station). A file that she moves lands just
before the one that she named, or last. The rest keep their order, as they do when a file is recorded
or cleared. Each piece that is sent is from the first file that has one to send. Turning a drag or a
click into an order is only tested.

**Repeat requests name exactly the missing pieces** (pieces, recorder, station, watch). Each request in
the journal names every piece of its file that wasn't on the ground and no other, and those are the
pieces that are marked to be sent again. Requests go up only to the satellite that is being served. The
automatic ones go when the contact begins and every 60 seconds after that, whatever she has asked for,
and then each file that has holes and nothing left to send gets one. A Request now that is accepted
writes her order and then one request for that file, at once. It moves no file and changes no other,
and is never accepted while the dish is jammed or once the satellite has set. A file's panel is handed
its latest request. When the button is enabled, that no request is written twice, and putting a request
into words, are only tested.

**No picture goes astray** (station, recorder, journal). Each of the night's pictures is handed to its
own satellite's recorder, once, on the tick that it is taken. From then on it is on board, cleared or
lost, and just one of those. It is lost just when it doesn't fit, and no recorder holds more than its
satellite's capacity. This relies on the night's pictures being in time order, which is checked as
each night is made.

**The journal agrees with the recorders** (journal, station). Its Recorded, Overflow and Cleared
entries are just the pictures that each recorder kept, lost and cleared, in order, and so are the
lists that the gallery and the alarm are handed. Each entry has the tick that it was written on, and
none is changed later. The log's words and the timeline's lines are only tested.

**The forecast is exact until the next order** (watch, history, forecast). If no more orders are
given, the station at 04:00 is the one that was forecast, down to its journal and its dish's record.
A choice's figure is that same forecast with one more order, so it is exact. So is a Give's, once its
pass is within two minutes and lacks priority even without the waiting handovers. Any other Give
supposes that the order is put off, though never past a handover. The plan is proved to pick the same
passes meanwhile. A Cancel supposes that it is put off until just before its handover ends. That
putting either off leaves the night's end the same is only tested, on generated nights and orders. A
recorder's card is handed the first of the forecast's lost pictures that is still to be taken. Its
time "without the dish" is only tested.

**A save opens just when a shift could have made it** (watch), and it opens with the same station as
that shift had. Its orders are in time order and inside the shift, and none names a pass that isn't
there or another satellite's picture. No handover in it is for a time that has come, or at which its
pass isn't up. The rest of the rule for orders, writing a save as text and reading it back, which save
a tab opens, and that saves from before handovers or Request now keep their history and score, are
only tested.

The score is only tested too, as are the few lines in state/ that hand the watch to the forecast and
the views, and all that the page shows. The page tests read back its figures, lists and charts. How
the pictures and the scenery look was judged by eye.

    stet prove --thorough
    stet test --thorough --scripts

## The code

In site/src, rules/ is the simulation, state/ holds the shift and its clock, views/ has the panels,
and drawing/ has the dish's geometry and paints the pictures. Two files in rules/ are only for the
proofs: history.stet says what a night and its orders add up to, and station_terms.stet has the terms
of the station's claims.

The page uses Stet's look, icons, sortable lists, data tables, dialogs, menus, toasts, tooltips and
shortcuts. It leaves out tabs and panes, since an operator watches all the panels at once and they
have to stack on a phone. It leaves out zoomable, since the timeline has a close-up of its own and the
pictures have no more detail to show. The list of handovers is a dialog and not a menu, since the
clock and the shortcuts have to wait while it is open, and a menu with a button doesn't say when it is.

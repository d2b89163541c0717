# Satellite Pass Console

This is a web page on which you work the night shift at a ground station with one dish. Five invented
satellites photograph coasts, storms, wildfires, sea ice and farmland. Each keeps its pictures in a
recorder until it can send them down, and your job is to get them home before the recorders fill.

The page is written in Stet and has no server. Stet's pages are experimental, and this one has been
tried only in Chromium. Run these commands from the top of the project:

    stet run --watch    # serves the page, and prints its address
    stet release        # writes the site to site/dist

## A first night

1. Open the page. Night 1 starts at 22:04:00 with the clock running, so press <kbd>P</kbd> to pause.
   You have ten seconds before the clock reaches 22:09. If you miss it, open the "Night 1" menu and
   choose "Start this night again".
2. In the Passes panel, press Floe's **Hand over** and choose **22:09**. The forecast in the top bar
   goes from 48★ to 52★.
3. Press <kbd>N</kbd>, which skips ahead, until the clock reads 04:00. The report says 52★ and "You
   beat the autopilot by 4★."

## How the station works

A satellite can be heard only during a **pass**, which is the ten minutes or so from when it rises
until it sets. Passes often overlap. The dish serves one satellite at a time, and hears nothing while
it turns to another. Left alone, the station is on **autopilot**, and stays with whichever satellite
rose first.

Each picture is a file that comes down in **pieces**, and some pieces go missing when the satellite is
low or it is raining. A file's map shows its missing pieces in red. The station sends up a **repeat
request**, which names just those pieces, and the satellite sends them again. Once every piece is on
the ground, the picture is **home** and its file is cleared from the recorder.

A picture that gets home adds its stars to your score. A full recorder **overflows**: it keeps its old
pictures and loses the new one, whose stars are taken off your score. Try to beat the autopilot's score
by dawn, which is at 04:00.

## Working a night

An **order** is anything that you tell the station to do. You can give a pass the dish, plan or cancel
a handover, move a file, request a file's missing pieces, and jam or free the dish.

### The clock and the forecast

<kbd>P</kbd> pauses, <kbd>N</kbd> skips to the next pass, and <kbd>?</kbd> opens the guide. The clock
hurries while the sky is empty. It waits while the guide or a list of handovers is open, and while you
are being asked whether to leave the shift. It runs while a file is open, so that you can watch the
pieces arrive.

A night follows from its number. The **forecast** plays the rest of it through, with its rain, its noise
and any waiting handovers, so it is exact until your next order. It stops at 04:00, so a recorder that
will be nearly full at dawn says "No overflow ahead on this plan".

### Giving a pass

**Give** turns the dish to a pass that would otherwise have to wait. You can press it in advance or
halfway through, and you can click the timeline to reach later passes. The button says how many stars
it would gain or cost, and its tip says how many pictures would be lost by dawn.

### Handing over

A **handover** is a Give that you plan ahead. **Hand over** lists the moments that you can choose: a
whole minute, or when another satellite's recorder is empty. Each choice says what it would gain or
cost, and so does Cancel.

A pass has at most one waiting handover, and a Give doesn't cancel it. It lapses if either satellite
sets while it waits. If that is going to happen, its row says when, and its chart has no mark for it.
Handovers that are due together happen in the order that you planned them, and before any order that
you give at that time.

### Moving files

A satellite sends its files in the order of its queue. Drag a file to move it, or press its arrow to
send it first. Click a file to see its pieces.

### Requesting missing pieces

A file is ready for a repeat request when it has missing pieces, and none that are unsent or already
requested. A request reaches only the satellite that the dish is serving. The station requests each of
that satellite's ready files when the dish locks on, and once a minute after that.

A file with missing pieces has a **Request now** button in its panel. It sends the request at once, even
while the clock is paused. The file keeps its place in the queue, and the automatic requests keep their
times. The log gets two lines, one for your order and then one for the request.

When the file isn't ready or its satellite can't be reached, the button is disabled and says why. It
stops working as soon as the dish is jammed or the satellite sets. After a Give, it works until the
dish moves.

### Jamming the dish

**Jam the dish**, or press <kbd>J</kbd>, and it stays still and hears nothing until you free it. The
satellite goes on sending, so those pieces go missing and have to be requested afterward. The dish's
heading says that the satellite is "sending to nobody" until it sets, or has no unsent or requested
piece left.

A jam doesn't delay a handover. The forecast takes a jam to last until it is freed, so while the dish
is jammed every Give, handover choice and Cancel says +0★.

### What the page shows

What the page says about the station is true at the time on its clock, whether that is running or
paused. That includes a Give's stars and its tip. The dish acts once every 5 seconds, and its heading
says what it did last. But a jam shows as soon as you order it, and the lock, the beam and the signal
end as soon as the satellite sets.

On any screen from 320 px wide, upright or on its side, the clock and each handover's figure can be
read whole. Whatever opens over the page opens at its title, and only the newest alarm shows above it.

### Saves

The browser saves your shift as you go, and the top bar says so if it can't. A reload brings back that
tab's own shift, paused. A new tab picks up the shift that moved last, which is the only one that
outlasts its tab.

A save is a night's number, its time and its orders. It has no version, because a change to the page
must leave an old save's history as it was. Its orders have to be in time order and inside the shift,
and each has to be one that you could have given at its time:

- It gives a pass that hasn't set.
- It plans a handover that its pass's list offers, or cancels one that is waiting.
- It moves a file among its own recorder's files.
- It requests a file whose Request now button is enabled.
- It jams a free dish, or frees a jammed one.

Any other save is refused. The page then says so, starts night 1, and keeps that save in the browser's
storage as `shift.unread`.

## Known limits

- A finger can't read the timeline's overflow marks.
- "Send first" drops the keyboard's focus.
- On a phone, a long request has to be scrolled. At 320 px, so does the dawn report's table.
- Two satellites' labels can overlap.
- The log's filter outlasts its night.
- A second refused save replaces the first.

## What is proved, and what is only tested

These commands check the proofs and run the tests:

    stet prove --thorough
    stet test --thorough --scripts

The proofs are about the simulated station, on every night and after any orders. Its time moves in
steps of 5 seconds, and it writes what happens in a journal, from which the log is made. The names in
parentheses below are files in site/src/rules.

Three gaps apply to every rule.

- **All that the page shows is only tested.** That includes the score, the stars on each button, the
  log's words and the charts. How the pictures and the scenery look was judged by eye.
- **That your orders are accepted is only tested,** as is turning a click or a drag into an order. The
  proofs say what an accepted order does, and rule out some bad ones. They would still hold if a good
  one were refused, on the page or in a save.
- **The proofs don't rule out a crash or a hang.**

**The dish serves one satellite at a time, with turning time between them** (dish, aim, station,
contact).

- It is proved that any two contacts with a satellite are at least 20 seconds apart, and far enough
  apart to turn from one to the other at 2° a second on each axis. The dish never moves faster than
  that. When free, it is assigned to the pass that was given or handed over last, for as long as that is
  up. It serves a satellite only while it points at it, and no piece arrives from any other. It counts
  as hearing a satellite just when it served it on the last step, isn't jammed, and the satellite is up.
- It is only tested that the dish does get there and lock on, which pass it picks at other times, and
  that the tracks are true orbits.

**A handover happens once, at its moment** (handovers, station, watch).

- It is proved that a pass has one waiting at most. Unless it is canceled or replaced, it happens or
  lapses on the first step that it should, and is written in the journal, even during a jam. Those that
  happen change which pass has priority just as Gives would, in the order planned. A pass's list has
  just the choices that are possible. Given their gains, the best is the first that gains most, if any
  gains.
- It is only tested that the whole night ends as it would with Gives pressed by hand. So are the order
  of the list, the time in a pass's row, and "Has priority".

**A file is cleared only after every piece is on the ground** (recorder, pieces, station, night, signal).

- It is proved that every cleared file has all its pieces. A piece that is sent is received just when
  the dish is serving its satellite and the signal is above the noise. A satellite sends only while it
  is up. Height never hurts the signal, and rain never helps it.
- It is only tested that two pieces are sent on each step, and that a file is cleared as soon as it is
  whole. So are the figures for signal and rain.

**Files come down in your order** (recorder, station).

- It is proved that a file that you move lands just before the one that you named, or last. The rest
  keep their order, as they do when a file is recorded or cleared. Each piece that is sent is from the
  first file that has one to send.

**Repeat requests name exactly the missing pieces** (pieces, recorder, station, watch).

- It is proved that each request names every piece of its file that isn't on the ground and no other,
  and that just those are marked to be sent again. Requests go only to the satellite that is being
  served.
- It is proved that automatic requests go when the dish locks on and every 60 seconds after that,
  whatever you have asked for, and that each of that satellite's ready files gets one.
- It is proved that an accepted Request now writes your order and then one request for that file, at
  once. It moves no file and changes no other. It is refused while the dish is jammed, or once the
  satellite has set.
- It is only tested that no request is written twice, and that a request is put into the right words.

**A jam stops the dish** (dish, station, contact).

- It is proved that a jammed dish stays still and receives nothing. A satellite counts as "sending to
  nobody" only while the dish is jammed, and the satellite is up and has an unsent or requested piece.
- It is only tested that "sending to nobody" is said just when a jam is losing pieces of a file on board.

**No picture goes astray** (station, recorder, journal).

- It is proved that each picture goes to its own satellite's recorder, once, when it is taken. From then
  on it is on board, cleared or lost, and just one of those. It is lost just when it doesn't fit, and no
  recorder holds more than its capacity.
- This relies on the night's pictures being in time order, which is checked as each night is made.

**The journal agrees with the recorders** (journal, station).

- It is proved that its Recorded, Overflow and Cleared entries are just the pictures that each recorder
  kept, lost and cleared, in that recorder's order. So are the lists behind the gallery and the overflow
  alarm. Each entry has the time at which it was written, and none is changed later.

**The forecast is exact until the next order** (watch, history, forecast).

- It is proved that if no more orders are given, the station at 04:00 is just the one that was forecast,
  with the same pictures home and lost. A recorder's next overflow is the first that is still to come in
  that forecast.
- It is only tested that the stars on a Give, a handover choice or a Cancel are what pressing it would
  gain or cost. So is a recorder's time "without the dish". To save work, the stars on a Give or a
  Cancel may be worked out as if it were pressed later. It isn't proved that the night then ends the
  same, or that such a Give stays ahead of a waiting handover.

**A save opens just when a shift could have made it** (watch).

- It is proved that a save's orders are held to the same rule as orders on the page, and that it opens
  with the same station as its shift had. Its orders are in time order and inside the shift. None names
  a pass that isn't there, or moves another satellite's picture. None plans a handover for a time that
  had already come, or at which its pass isn't up.
- The rest of the rule for orders is only tested. So are writing a save as text and reading it back,
  which save a tab opens, and that saves from older pages keep their history and score.

## The code

In site/src, rules/ is the simulation, state/ holds the shift and its clock, views/ has the panels,
and drawing/ has the dish's geometry and paints the pictures. Two files in rules/ are only for the
proofs: history.stet says what a night and its orders add up to, and station_terms.stet has the terms
of the station's claims.

The page tests share their steps in operator.tests. The rules' tests write a shift out by hand with
shifts.tests, or work one at random with whims.tests. Spec functions and the tests' slow models stay
apart from the code that they check, however alike they look, so that one slip can't change both.

The page uses Stet's look, icons, sortable lists, data tables, dialogs, menus, toasts, tooltips and
shortcuts. It leaves out tabs and panes, since an operator watches all the panels at once and they
have to stack on a phone. It leaves out zoomable, since the timeline has a close-up of its own and the
pictures have no more detail to show. The list of handovers is a dialog and not a menu, since the
clock and the shortcuts have to wait while it is open, and a menu with a button doesn't say when it is.
A Give's tip is a hover card, since a tooltip keeps the words that it opened with.

# Satellite Pass Console

Work the night shift at a ground station with one dish. Five invented satellites photograph coasts,
storms, wildfires, sea ice and farmland, and each can be heard only for the ten minutes or so that it
is overhead. Get their pictures home before their recorders fill.

    stet run --watch    # serves the page, and prints its address
    stet release        # writes the site to site/dist

The page is written in Stet and has no server. Stet's pages are experimental, and this one has been
tried only in Chromium.

## Using it

The station runs by itself, and stays with whichever satellite rose first. A picture that gets home
adds its stars to the score, and one that finds its recorder full takes them away. Try to beat the
autopilot by 04:00.

- **Give a pass** to another satellite, in advance or halfway through. The button says what that
  would gain or cost. Click the timeline to plan later passes.
- **Reorder downloads** by dragging a file, or with its arrow. Click a file to see its pieces.
- **Jam the dish.** The satellite goes on sending, and the hole has to be requested afterward.
- <kbd>P</kbd> pauses, <kbd>N</kbd> skips to the next pass, <kbd>J</kbd> jams and <kbd>?</kbd> opens
  the guide. The clock hurries while the sky is empty.

The brief left these open, so they are this page's choices.

- Repeat requests go up when a contact begins and once a minute after that, for each file that has
  holes and nothing left to send.
- A full recorder loses the new picture, and keeps the old ones.
- A night follows from its number. The forecast plays it through, rain and noise included, so it is
  exact until the next order. It stops at 04:00, and takes a jam to last until it is freed.
- A reload brings the shift back, paused. With several tabs, it is the one that moved last.

## The rules, and what is proved

The rules are in site/src/rules, which has no vars or views. The proofs cover every input, for calls
that return.

**The dish serves one satellite at a time, with turning time between them** (dish, aim, station).
Any two contacts are at least 20 seconds apart, and far enough apart to turn from one to the other at
2° a second. The dish never moves faster than that, stays still while jammed, and serves only a
target that it is pointing at. On each tick, no satellite but the one being served gains a piece on
the ground. That the target is the right place in the sky, and that the dish does get there and lock
on, are only tested.

**A file is cleared only after every piece is on the ground** (recorder, pieces). Every cleared file
has all its pieces, and a piece counts as received only if it was heard. Every picture that a
recorder was handed is on board, cleared or lost, exactly once. A new picture is refused just when it
doesn't fit, and no recorder holds more than its capacity.

**Repeat requests name exactly the missing pieces** (pieces, recorder). A request names every piece
of its file that isn't on the ground and no other, and those are the pieces that are marked to be
sent again. When requests go up, and how they are put into words, are only tested.

It is also proved that height never hurts the signal and rain never helps it, and that the plan picks
the pass that was given last for as long as that is up.

Everything else is only tested: the orbits, the overflow forecast, the score, saving, and all that the
page shows. The page tests read back its figures, lists and charts. How the pictures and the scenery
look was judged by eye.

    stet prove --thorough
    stet test --thorough --scripts

## The code

In site/src, rules/ is the simulation, state/ holds the shift and its clock, views/ has the panels,
and drawing/ has the dish's geometry and paints the pictures.

The page uses Stet's look, icons, sortable lists, data tables, dialogs, menus, toasts, tooltips and
shortcuts. It leaves out tabs and panes, since an operator watches all the panels at once and they
have to stack on a phone. It leaves out zoomable, since the timeline has a close-up of its own and the
pictures have no more detail to show.

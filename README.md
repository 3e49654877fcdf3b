# Worlds Inside the Dust

A puzzle in a web page. Young planets are hidden in a cloud of dust, and you find them by sending
beacons through and seeing where, when and how fast they come out. It's written in Stet, whose
pages are experimental, and has only been tried in Chromium.

    stet run --watch    # serves it at http://127.0.0.1:8080
    stet prove          # proves the claims
    stet test           # runs the tests, many of them in Chromium
    stet release        # writes the site to site/dist

After a change to the physics or to how clouds are made, check that no cloud has changed. It takes
about six minutes on four cores.

    stet build slow/every_cloud.stet && tmp/every_cloud

## How to play

1. Drag the launcher round the rim, drag its arrow for the angle and speed, and send a beacon. After
   a gentle bend, a gold beam shows where the pull came from.
2. Press the dust to place a trial mass, then drag it and choose how heavy it is. Its predicted
   paths are blue, and turn green when they match the evidence.
3. Blow the dust away, to see the planets and the paths that your beacons really took.

There are four levels, with one to five planets. The **?** button has the rest, including the keys.
Your survey is saved in the browser, and the link button gives a friend the same cloud.

## The rules that it keeps

**Proved**

- Sending a beacon, changing the trial masses and blowing the dust away all leave the planets as
  they were. (That masses are whole numbers from 1 to 9 is part of their type.)
- Each recorded outcome is what those planets do to that beacon.
- Trial masses that equal the planets predict every recorded outcome to the last bit, in whatever
  order they were placed. That the page draws and scores those predictions is only tested.
- A beacon is sent just when there's one left, its launch is new and the dust is still there.
- A survey hands over its planets only once the dust is gone, and after that the guess can't change.
- Three stars go to the exactly right guess, and to no other.
- The overall fit is 100% just when there's a pass and every pass scores 100. How one pass is scored
  is only tested, unless its beacon was lost.
- Moving a trial mass to another site never loses or copies one.

**Checked on every cloud.** Removing any one planet has to visibly change at least 4 of 24 sample
passes, by moving the exit about three degrees round the rim or changing whether the beacon comes
out. It's proved that no cloud can be made without passing that check. What counts as visible, and
that the search for a cloud ends, are only tested.

**Only tested**

- The physics, against straight chords, Newton's deflection, conservation of energy and figures from
  a separate, finer integrator. Real and trial beacons go through the same function.
- The dust is opaque, an exit isn't shown before its day, and the wait for a lost beacon doesn't
  tell when it crashed.
- The log's figures, the main marks on the canvas, the hints, the advice and the lesser verdicts.
- Dragging, interrupted gestures, keys, undo, saving, two tabs, links and small screens.

Nothing promises that only one layout fits a given set of passes. With few beacons, a wrong guess
can reach 100%.

## Choices where the brief was silent

- Planets sit on a grid, at least three steps apart, so that a guess can be exactly right.
- Beacons are limited. One is lost if it hits a planet or is still inside after 60 days.
- An exit includes its direction. A pass matches within 1% of the cloud's radius, 1°, 0.1 km/s and
  0.1 days, or if both the real beacon and the predicted one are lost.
- Two stars need a trial mass within a step of every planet, and none left over. One star needs that
  for any planet.
- Revealed planets are drawn larger than life, so a near miss can seem to graze one.
- All of a browser's tabs share one survey.

## The code

In site/src, rules/ has the pure rules and all the claims, state/ has the vars and handlers, views/
has the markup, and paint/ draws the canvas.

It uses Stet's look, data_table, dialog, toasts, tooltips, shortcuts, icons, undo and perlin. It
leaves out zoomable, because a drag on the cloud already moves things and the whole rim has to stay
in view, and panes, because the console has nothing to gain from being resized.

# Worlds Inside the Dust

A puzzle in a web page. Young planets are hidden in a cloud of dust, and you find them by sending
beacons through and seeing where, when and how fast they come out. It's written in Stet, whose
pages are experimental, and has only been tried in Chromium.

    stet run --watch    # serves it at http://127.0.0.1:8080
    stet prove          # proves the claims
    stet test           # runs the tests, many of them in Chromium
    stet test --scripts # also runs those in test/, which need Python 3 and Chromium
    stet release        # writes the site to site/dist

After a change to the physics or to how clouds are made, check that no cloud has changed. It takes
about six minutes on four cores.

    stet build slow/every_cloud.stet && tmp/every_cloud

## How to play

1. Drag the launcher round the rim, drag its arrow for the angle and speed, and send a beacon. After
   a gentle bend, a gold beam shows where the pull came from.
2. Press the dust to place a trial mass, then drag it and choose how heavy it is. Its predicted
   paths are blue, and turn green when they match the evidence. Add another, and the beams allow for
   the ones that you've placed.
3. Blow the dust away, to see the planets and the paths that your beacons really took.

There are four levels, with one to five planets. The **?** button has the rest, including the keys.
Your survey is saved in the browser, and the link button gives a friend the same cloud. A reload
may change which mass is chosen, and so move the beams. A phone that's under 640 pixels wide when
it's held sideways gets a tiny cloud, and is better held upright.

## The gold beams

The beams show where the *chosen* trial mass belongs, taking your *other* masses as right.

With no other masses, a beam starts where the straight line that a beacon went in on meets the one
that it came out on, if that's inside the cloud and the bend is 4° to 50°. Otherwise each pass that
came out has two legs, which are flown through the other masses alone:

- the inward leg is the beacon flown from its launch;
- the outward leg is the beacon flown backward from its exit, at the speed and direction seen there.

A leg ends at the rim, on a mass, or after 60 days. The pass has a beam if its legs cross exactly
once inside the cloud, with a turn of 2° to 50° from one to the other. The beam starts at the
crossing, points to the inside of the turn, and stops at the rim. The chosen pass's dotted gold line
follows its legs, and the advice gives its turn. If it has no beam, the advice names the beacon
whose beam has the largest turn, or the lowest number in a tie.

A pass that's lost, still inside, set aside, or matched by the whole guess has no beam. So moving or
weighing the chosen mass can put a beam out, but never moves one.

**A beam can point at nothing,** if your other masses are wrong, or two planets are missing.

If the paths bury the beams, turn off **Other paths**, or press P. Then only the chosen pass has its
predicted path and red arc. The switch is on when the page loads, isn't saved or undone, stays as
it's set for a new cloud, and doesn't affect the true paths.

## Setting a pass aside

To put a confusing pass out of the way, use the **Set aside** toggle in its row of the log, or press
X for the chosen pass. Either one brings it back too, and neither changes which pass is chosen. A
beacon that's still inside can't be set aside. While a pass is set aside:

- it has no predicted path, red arc, beam or dotted gold line, even when it's chosen;
- its number on the rim and its row are dimmed, but it can still be chosen, and the row's figures
  and fit still follow your guess;
- the gauge leaves it out, as in "1 of 6 matched, 1 set aside". If every pass with news is set
  aside, the bar is empty and the figure reads "No passes in use";
- the advice never says to try it, and says "Beacon 7 is set aside." in place of its report on it.

If every pass that misses is set aside, the advice about a pass that matches names the
lowest-numbered miss, as in "Beacon 1 matches, but beacon 3, which is set aside, doesn't."

Nothing is lost: once it's back, all is as if it had never been set aside. It never changes a pass's
figures or fit, where another's beam lies, the beacons left or the verdict.

Which passes are set aside is saved with the survey, and Undo and Redo leave it alone. A new cloud
or an old save starts with none. Once the dust is gone, every pass is back, and none can be set
aside.

## When a guess is ready

A *rival* is a guess that differs from yours in just one trial mass, and also matches every pass
heard of so far. That mass may have any weight from 1 to 9, on its own site or on a free one a step
away, diagonals included. The advice says when there's a rival, and never where.

A guess is *ready* when:

- every pass that has been heard of matches, and the chosen pass is one of those;
- the number of masses suits the level;
- there are two exits for each mass, or no beacons are left;
- it has no rival;
- and no beacon is still inside.

Only then does the advice say to blow the dust away, and only then is the button green, with no
question. A pass that's set aside still counts for all of this, so the gauge can read 100% for a
guess that isn't ready. If only the wait stands in the way, the advice names the lowest-numbered
beacon that's inside, as in "Every pass matches so far, but beacon 3 is still inside."

**A ready guess can still be wrong.** A guess that's further off can still fit, such as one with a
mass two steps away or with two masses changed, and nothing looks for those.

## The rules that it keeps

**Proved.** The rules below are proved of the functions in rules/, whenever those return. Only the
last is proved of the page itself. They all rest on these things, which are only tested:

- **The page:** that it gives those functions the right guess, passes and day, and shows their
  answers, and that the advice looks up the right pass as the chosen one.
- **The physics and the scoring:** how a beacon flies, how well a pass fits, and so whether it
  *matches*. Even that the right guess scores 100% is only tested. For a lost beacon the score is
  proved: 100 if the real and the predicted one are both lost, and 0 if just one is.
- **Saving:** that a reload or another tab brings back the same planets, passes, masses and passes
  set aside.

The cloud and its beacons:

- Sending a beacon, changing the trial masses, setting a pass aside and blowing the dust away all
  leave the planets as they were. Their masses are whole numbers from 1 to 9.
- A cloud's planets are at least three steps apart, and as many and as heavy as its level says. A
  beacon is sent just when there's one left, its launch is new and the dust is still there. Each
  level's own figures, for planets and beacons, are only tested.
- What's reported of a beacon is what the planets do to it. The physics is given every planet and
  nothing else. That none is given twice is only tested.
- While a tab waits for a beacon, the news comes on the day of its exit, or on day 60 if it's lost.
  A reload, another tab or blowing the dust away skips that wait.
- A survey hands over its planets only once the dust is gone. Until then its readings, waits and
  refusals give away nothing but the news so far: two clouds of one level that have had the same
  launches and news answer alike. That proof is `only_the_news_depends_on_the_planets`.

Your guess and its verdict:

- You can have any guess of up to six trial masses, and never more, even from a save. Once the dust
  is gone, the guess can't change.
- Moving a trial mass to another site never loses or copies one, or changes any other.
- The right guess predicts every path and outcome exactly, in whatever order you placed its masses,
  and even while you hold the last one snapped to its site.
- Three stars go to the exactly right guess, and to no other. Any other gets two just when every
  planet has a trial mass within a step and none is left over. Failing that, it gets one just when
  some planet has. The count of stray masses that's shown is only tested.

The gauge, and setting a pass aside:

- The gauge counts just the passes that have news and aren't set aside. Its figure is their mean
  fit, rounded down. That's 100% just when there's at least one, and they all match.
- A pass can be set aside just when it has news and the dust is there. Doing that, or bringing it
  back, changes nothing else in the survey.
- Sending a beacon or changing the trial masses leaves a pass set aside. Blowing the dust away
  brings every pass back.
- If the chosen pass is set aside, the advice says so, unless every pass matches.
- If the chosen pass is in use and matches, and a pass in use misses, the advice says to choose one
  to study. If there are misses and all are set aside, it names the lowest-numbered one instead.

The beams:

- A beam depends only on its pass's launch and exit, and on your other masses. So moving or weighing
  the chosen mass never moves it. Where it lies is only tested.
- A pass that's lost, still inside, set aside or matched has no beam. No other beam is hidden.
- With other masses, a pass has a beam only if just one crossing of its legs is found, with a turn
  of 2° to 50°. Finding crossings, measuring the turn, and that such a pass does get its beam are
  only tested. So is the rule for a beam with no other masses.

Being ready:

- The search for a rival finds one just when there is one.
- A guess is ready just when it meets the conditions in "When a guess is ready", whatever is set
  aside, and the advice says to blow the dust away just then. Ready doesn't mean right.
- No guess is ready while a tab waits for a beacon's news. If nothing else stands in the way, the
  advice names the lowest-numbered beacon that's inside.
- The button blows the dust away only after a guess was found ready, or you said yes to a question.
  That it's the same guess and the right question, and that no other move clears the dust, are only
  tested.

**Refused by the compiler.** Private fields and the `only` lines in package.stet stop the views and
the painting from making a cloud out of its id, peeking through a spare survey, reading an outcome
early, or flying a beacon past a list of bodies of their own. No other module can call a new
function of rules/game until it's listed there, and it should first be added to
`only_the_news_depends_on_the_planets`. The lines don't cover a field that's made public, and don't
stop the modules that they list from passing a secret on, or other code from forging a save, so read
a change with that in mind.

**Checked on every cloud.** Removing any one planet has to visibly change at least 4 of 24 different
sample passes, by moving the exit about three degrees round the rim or changing whether the beacon
comes out. It's proved that no cloud can be made without passing that check.

**Only tested**

- The physics, against straight chords, Newton's deflection, conservation of energy and figures from
  a separate, finer integrator. Each planet's size, and which beacons hit it, against Kepler's laws.
- An id always gives the same planets, and the search for them ends. The gate pins over 200 clouds,
  from every level, with some on each side of the check's line. The slow check pins all 399,996, as
  native code. Only a few are checked in a browser.
- What's shown doesn't give the planets away. Two different clouds read alike until their news
  differs, and in one cloud the pixels over each planet and along a true path are bare, opaque dust.
  The advice, the button and its question treat the right guess like a wrong one: with no evidence,
  with a rival, and when it's ready.
- Where the beams lie, against figures from a separate program. Crossings are compared with a search
  of every pair of steps, and a beacon that's flown backward has to get back to its launch. In 40
  Deep dust clouds with only the lightest planet left, 95% of fast passes' beams cover it.
- That beams stop at the rim and stand out on each level's dust, the grid's labels, that no line
  crosses a beacon's number, and the Other paths switch.
- What the canvas and the log show of a pass that's set aside and once it's back, that the advice
  never says to try it, its toggle and key, and that it's saved.
- The log's figures, the main marks on the canvas, the advice and the verdict's wording.
  For a matching guess, the advice, the button and its question are compared with a plain model, on
  drawn surveys of every level, with and without a beacon inside.
- The guess that's judged is the one on show, since a mass in hand is put down first.
- Dragging, interrupted gestures, double clicks, keys, undo, saving, two tabs and links. That a
  cloud's own link never loses an unfinished survey is tried with and without a pass and a mass.
- With forced colors, dark or light, and without them: the stars' shapes, the gauge's bar, and that
  a ready guess's button, a pass that's set aside and the chosen pass, mass and weight stand out.
  test/forced_colors reads those off the screen, in Chromium's emulation of a contrast theme.
- After the browser resets its graphics, the picture comes back as it was, with its dust or without,
  and the survey is unchanged. test/graphics_reset crashes Chromium's GPU process to see that.
- The masthead is clear of the rim's numbers, and the advice strip and the log hold their text.
  That's measured in sixteen windows from 320 pixels wide, with Chromium's default fonts.

**Measured by hand.** A drag flies no legs, so with six masses and 24 slow beacons it's as smooth as
it was before the beams allowed for other masses. No test would notice if that changed.

## Choices where the brief was silent

- Planets sit on a grid, at least three steps apart, so that a guess can be exactly right.
- The levels have 8, 12, 18 and 24 beacons. One is lost if it hits a planet or is still inside after
  60 days.
- A planet's radius is 2% of the cloud's at mass 1, and grows evenly to 3.6% at mass 9.
- There's room for six trial masses. A save that has more opens with its first six.
- An exit includes its direction. A pass matches within 1% of the cloud's radius, 1°, 0.1 km/s and
  0.1 days, or if both the real beacon and the predicted one are lost.
- The search for a rival waits while a mass is carried away from its site. Meanwhile the guess isn't
  ready, and if nothing else stands in its way but a beacon that's inside, the advice asks for the
  mass to be put down.
- Two turns tie if the advice would give them the same figure, to a tenth of a degree.
- A mass that's being carried is still the chosen one, even outside the cloud, until it's let go.
  While the dust blows away, the beams fade where they were.
- The dotted white preview of the next beacon isn't a pass's path, so Other paths leaves it alone.
- Two stars need a trial mass within a step of every planet, and none left over. One star needs that
  for any planet. An earned star is solid, and the rest are hollow.
- With forced colors, the gauge's bar, a ready guess's button and the chosen pass's number in the
  log have the theme's highlight color.
- The grid's letters run along its top, and its numbers down its left. A cloud as small as a phone's
  shows every other one, and one gives way to a beacon's number or the chosen mass's name.
- Revealed planets are drawn larger than life, so a near miss can seem to graze one.
- A pass that's set aside is dimmed to gray, and keeps its gold or red marks at the rim. It's back
  as soon as the gale starts, so its path and beam fade with the rest.
- "Beacon 4 is set aside." also replaces "Beacon 4 matches, but some others don't". The advice about
  every pass stays, and so does the prompt to place a first mass.
- The wait for a beacon isn't saved, so a reload or a change from another tab ends it, and the other
  tabs show its outcome at once. That tells the player nothing more than waiting would. Such a tab
  has all the news, so a guess can be ready there.
- All of a browser's tabs share one survey. A change from another tab clears Undo, and puts the aim
  back to the last beacon's. Setting a pass aside or bringing it back is the exception: the other
  tabs keep their Undo, aim and chosen pass, and their waits for any other beacons.
- A tab that has missed another's changes catches up when it's shown. If a move comes before that,
  the move is dropped and the other tab's work is kept. If another tab opens a different cloud, any
  question about the old one is withdrawn.
- The cloud ignores a press within half a second and 30 pixels of a click on something else, such
  as a dialog's button, since that's the rest of a double click.
- Once a key has removed or moved the mass in hand, that drag moves nothing, even after an Undo.
- Undo and Redo also bring back which mass was chosen.
- Once the dust is gone, a cloud's own link starts a fresh survey of it in every tab, without
  asking. Until then that link keeps the survey, and a reload always does. A cloud that's played
  again counts if it's solved, and a solved cloud stays counted, once.
- Leaving a cloud asks first only if a beacon has been sent, so trial masses alone go unasked.

## The code

In site/src, rules/ has the pure rules and their proofs, state/ has the vars and handlers, views/
has the markup, and paint/ draws the canvas. The one claim about the whole page is in app.stet.

It uses Stet's look, data_table, dialog, toasts, tooltips, shortcuts, icons, undo and perlin. It
leaves out zoomable, because a drag on the cloud already moves things and the whole rim has to stay
in view, and panes, because the console has nothing to gain from being resized.

# Worlds Inside the Dust

This is a puzzle in a web page, for people who enjoy space. Young planets are hidden in a cloud of
dust. You send beacons through it, and work out where the planets are from where, when and how fast
the beacons come out.

## Running it

The game is written in Stet, and needs node 22.15 or later. Run this from the project's top folder,
and open http://127.0.0.1:8080.

    stet run --watch

To host it, run `stet release`, which writes the site to site/dist.

## Playing a first cloud

A *survey* is one try at one cloud. A *pass* is one beacon's flight through it, which begins with a
*launch* from the rim. Its *news* is either its *exit* or that it was lost. The *log* has a row for
each pass.

You place *trial masses* on a grid where you think the planets are, and together they're your
*guess*. The page predicts the path that each beacon would take past them, and a pass *matches* when
its prediction agrees with its news. The strip under the cloud has *advice* on what to do next, and
a *gauge* of how well your guess fits.

One pass and one trial mass are *chosen* at a time. Each is the last that you sent, placed or
pressed. The advice talks about the chosen pass, and the keys move and weigh the chosen mass.

A new browser starts at First light no. 3. **These steps give its planet away.**

1. Press **Send beacon**, and wait a moment for the news. The advice is "Beacon 1 bent 10.7° to its
   right, pulled along the gold beam. Press the dust to place a trial mass."
2. Set **From** to 0°, **Angle** to 10° R and **Speed** to 10 km/s. Send that beacon, and wait for
   its news too. You can also aim by dragging the launcher round the rim, and dragging its arrow.
3. Press the dust at C10, which is column C and row 10, and then press **6** in the Mass row. The
   predicted paths turn from blue to green, and the advice is "Every pass matches. Blow the dust
   away when you're ready."
4. Press **Blow the dust away**. You see the planet and the paths that your beacons really took, and
   the verdict is "Exactly right".

The **?** button has more help, and lists the keys.

## The rules

A rule that's marked **Proved** holds for every input, within [the bounds given
below](#what-is-proved-and-what-is-only-tested).

### Clouds

| Level       | Planets | Lightest mass | Beacons |
|-------------|---------|---------------|---------|
| First light | 1       | 5             | 8       |
| Twins       | 2       | 3             | 12      |
| Nursery     | 3       | 2             | 18      |
| Deep dust   | 3 to 5  | 1             | 24      |

- Planets sit on the grid's dots, or *sites*, so that a guess can be exactly right. A *step* is from
  one site to the next, diagonals included.
- **Proved:** Masses are whole numbers from 1 to 9. A cloud's planets are at least three steps
  apart, and as many and as heavy as its level says. The table's own figures are only tested.
- **Proved:** No cloud can be made without passing this check. Removing any one planet has to
  visibly change at least 4 of 24 different sample passes, by moving the exit about three degrees
  round the rim or changing whether the beacon comes out.
- **Proved:** Sending a beacon, changing the trial masses, setting a pass aside and blowing the dust
  away all leave the planets as they were.
- **Proved:** A survey hands over its planets only once the dust is gone. Until then, two clouds of
  one level that have had the same launches and news give the same readings, waits and refusals.
- A cloud's id, such as deep-77, always gives the same planets.
- A planet's radius is 2% of the cloud's at mass 1, and grows evenly to 3.6% at mass 9.

### Beacons and matches

- **Proved:** A beacon is sent just when there's one left, its launch is new and the dust is there.
- A beacon is lost if it hits a planet, or is still inside after 60 days.
- **Proved:** What's reported of a beacon is what the planets do to it. The physics is given every
  planet and nothing else. That none is given twice is only tested.
- **Proved:** While a tab waits for a beacon, the news comes on the day of its exit, or on day 60 if
  it's lost.
- An exit includes its direction. A pass matches within 1% of the cloud's radius, 1°, 0.1 km/s and
  0.1 days, and then its *fit* is 100%. A pass that has news and doesn't match is a *miss*.
- **Proved:** If both the real beacon and the predicted one are lost, the fit is 100%, and if just
  one is, it's 0%.
- **Proved:** The gauge counts just the passes that are *in use*, which have news and aren't set
  aside. Its figure is their mean fit, rounded down. That's 100% just when there's at least one, and
  they all match.

### Trial masses

- **Proved:** You can have any guess of up to six trial masses, and never more, even from a save.
  Once the dust is gone, the guess can't change.
- **Proved:** Moving a trial mass to another site never loses or copies one, or changes any other.
- **Proved:** The right guess predicts every path and outcome exactly, in whatever order you placed
  its masses, and even while you hold the last one snapped to its site.
- A mass that's being carried is still the chosen one, even outside the cloud, until it's let go.
  Once a key has removed or moved it, that drag moves nothing, even after an Undo.
- Undo and Redo also bring back which mass was chosen.
- The cloud ignores a press within half a second and 30 pixels of a click on something else, such as
  a dialog's button, since that's the rest of a double click.

### The gold beams

The beams show where the chosen mass belongs, taking your other masses as right. Each comes from one
pass's two *legs*. The inward leg is the beacon flown from its launch, and the outward leg is the
beacon flown backward from its exit, at the speed and direction seen there. A beam starts at the
*crossing* of the legs, points to the inside of the turn from one to the other, and stops at the
rim.

- With no other masses, the legs are straight lines. The pass has a beam if they meet inside the
  cloud, with a turn of 4° to 50°.
- Otherwise the legs are flown through the other masses alone, and each ends at the rim, on a mass,
  or after 60 days.
- **Proved:** Flown legs give a beam only if just one crossing is found, with a turn of 2° to 50°.
  Finding crossings, measuring the turn, and that such legs always give a beam are only tested.
- **Proved:** A beam depends only on its pass's launch and exit, and on your other masses. So moving
  or weighing the chosen mass never moves it.
- **Proved:** A pass that's lost, still inside, set aside or matched by the whole guess has no beam.
  No other beam is hidden.
- If the chosen pass has a beam, a dotted gold line follows its legs, and the advice gives its turn.
  If its exit misses but gives no beam, and there are other masses, the advice names the beacon
  whose beam has the largest turn. Turns that it would give as the same tenth of a degree tie, and
  the lowest number wins.
- While the dust blows away, the beams fade where they were.

If the paths bury the beams, turn off **Other paths**, or press P. Then only the chosen pass has its
predicted path, and the red arc that shows how far it misses. The switch is on when the page loads,
isn't saved or undone, and stays as it's set for a new cloud. It doesn't affect the true paths, or
the dotted white preview of the next beacon.

### Setting a pass aside

To put a confusing pass out of the way, use the **Set aside** toggle in its row of the log, or press
X for the chosen pass. Either one brings it back too, and neither changes which pass is chosen. Once
it's back, all is as if it had never been set aside.

- **Proved:** A pass can be set aside just when it has news and the dust is there. Doing that, or
  bringing it back, changes nothing else in the survey.
- **Proved:** Sending a beacon or changing the trial masses leaves a pass set aside. Blowing the
  dust away brings every pass back.
- Passes come back as soon as the dust starts to blow, so their paths and beams fade with the rest.
- Setting a pass aside never changes its figures or fit, where another's beam lies, the beacons left
  or the verdict. Undo and Redo leave it alone, and a new cloud or an old save has none set aside.
- While it's set aside, a pass has no predicted path, red arc or dotted gold line, even when it's
  chosen. Its row and its number are dimmed to gray, but it keeps its gold or red marks at the rim.
  It can still be chosen, and the row's figures and fit still follow your guess.
- The gauge says how many it leaves out, as in "1 of 6 matched, 1 set aside". If that's every pass
  with news, the bar is empty and the figure reads "No passes in use".
- **Proved:** If the chosen pass is set aside, the advice begins as in "Beacon 7 is set aside.",
  unless every pass matches.
- That sentence replaces the report on the pass, even if it matches. The prompt to place a first
  mass stays, and the advice never says to try a pass that's set aside.
- **Proved:** If the chosen pass is in use and matches, and a pass in use misses, the advice says to
  choose one to study. If there are misses and all are set aside, it names the lowest-numbered one
  instead, as in "Beacon 1 matches, but beacon 3, which is set aside, doesn't."

### When a guess is ready

A *rival* is a guess that differs from yours in just one trial mass, and also matches every pass
with news. That mass may have any weight from 1 to 9, on its own site or on a free one a step away.
The advice says when there's a rival, and never where.

- **Proved:** The search for a rival finds one just when there is one.
- **Proved:** A guess is *ready* just when all of these hold, and the advice says to blow the dust
  away just then. A pass that's set aside counts like any other.
  - Every pass with news matches, and the chosen pass is one of those.
  - The number of masses suits the level.
  - There are two exits for each mass, or no beacons are left.
  - The search has found no rival.
  - The tab isn't waiting for any beacon's news.
- **Proved:** If only the wait stands in the way, the advice names the lowest-numbered beacon that's
  inside, as in "Every pass matches so far, but beacon 3 is still inside."
- The search waits while a mass is carried away from its site. If nothing else stands in the way but
  a beacon that's inside, the advice then asks for the mass to be put down.
- The button that blows the dust away is green, and asks no question, only for a ready guess. The
  gauge can read 100% for a guess that isn't ready.
- **Proved:** The button blows the dust away only after a guess was found ready, or you said yes to
  a question. That it's the same guess and the right question, and that no other move clears the
  dust, are only tested.

### The verdict

- A mass in hand is put down first, so the guess that's judged is the one on show.
- **Proved:** Three stars go to the exactly right guess, and to no other. Any other gets two just
  when every planet has a trial mass within a step and none is left over. Failing that, it gets one
  just when some planet has. The count of stray masses that's shown is only tested.
- Three stars *solve* a cloud, and lead to the next level if there is one. A cloud that's played
  again counts if it's solved, and a solved cloud stays counted, once.

### Saves, tabs and links

- Your survey is saved in the browser, with its passes, its trial masses and what's set aside. A
  reload always keeps it. A save that has more than six masses opens with its first six.
- All of a browser's tabs share one survey. A change from another tab clears Undo, and puts the aim
  back to the last beacon's. Setting a pass aside or bringing it back is the exception: the other
  tabs keep their Undo, aim and chosen pass, and their waits for any other beacons.
- The wait for a beacon isn't saved, so a reload or a change from another tab ends it, as blowing
  the dust away does. Other tabs have the news at once, so a guess can be ready there. That tells
  the player nothing more than waiting would.
- A tab that has missed another's changes catches up when it's shown. If a move comes before that,
  the move is dropped and the other tab's work is kept. If another tab opens a different cloud, any
  question about the old one is withdrawn.
- The link button gives a friend the same cloud. A cloud's own link keeps its survey while the dust
  is there. After that it starts a fresh survey in every tab, without asking.
- Leaving a cloud that still has its dust asks first only if a beacon has been sent, so trial masses
  alone go unasked.

### How it looks

- The grid's letters run along its top, and its numbers down its left. A cloud as small as a phone's
  shows every other one, and one gives way to a beacon's number or the chosen mass's name.
- An earned star is solid, and the rest are hollow.
- With forced colors, as in a contrast theme, the gauge's bar, a ready guess's button and the chosen
  pass's number in the log have the theme's highlight color.

## Known limits

- A ready guess can still be wrong. A guess that's further off than a rival can fit too, such as one
  with a mass two steps away or with two masses changed, and nothing looks for those.
- A beam can point at nothing, if your other masses are wrong or two planets are missing.
- A reload may change which mass is chosen, and so move the beams.
- Revealed planets are drawn larger than life, so a near miss can seem to graze one.
- A phone that's under 640 pixels wide when it's held sideways gets a tiny cloud, and is better held
  upright.
- A light contrast theme hides the aiming arrow once the dust is gone.
- Forced colors were only tried in Chromium's emulation, and not in a real contrast theme.
- Stet's pages are experimental, and the game has only been tried in Chromium.

## What is proved and what is only tested

**The rules marked Proved** are proved of the functions in rules/, whenever those return. Only the
one about the button is proved of the page itself. They all rest on three things that are only
tested:

- The page gives those functions the right guess, passes and day, and shows their answers. The
  advice looks up the right pass as the chosen one.
- The physics flies a beacon correctly, and the scoring says correctly how well an exit fits. Even
  that the right guess scores 100% is only tested.
- A reload or another tab brings back the same planets, passes, masses and passes set aside.

**The compiler refuses code that peeks.** Private fields and the `only` lines in package.stet stop
the views and the painting from making a cloud out of its id, peeking through a spare survey,
reading an outcome early, or flying a beacon past a list of bodies of their own. No other module can
call a new function of rules/game until it's listed there, and it should first be added to the proof
`only_the_news_depends_on_the_planets`. The lines don't cover a field that's made public, and don't
stop the modules that they list from passing a secret on, or other code from forging a save, so read
a change with that in mind.

**The other rules are only tested,** mostly by playing the page and reading back its words and
pixels. The tests check these things too:

- The physics is compared with straight chords, Newton's deflection, conservation of energy and a
  separate, finer integrator. Which beacons hit a planet is compared with Kepler's laws.
- Over 200 clouds are pinned, from every level, with some that only just pass or fail the check on
  sample passes. The slow check pins all 399,996 as native code, which also shows that the search
  for each one ends. Only a few are checked in a browser.
- Nothing that's shown gives the planets away. Two different clouds read alike until their news
  differs, and in one cloud the pixels over each planet and along a true path are bare, opaque dust.
  The advice, the button and its question treat the right guess like a wrong one.
- The beams are compared with a separate program, and crossings with a search of every pair of
  steps. A beacon that's flown backward has to get back to its launch. In 40 Deep dust clouds with
  only the lightest planet left, 95% of fast passes' beams cover it.
- For a matching guess, the advice, the button and its question are compared with a plain model, on
  drawn surveys of every level, with and without a beacon inside.
- Beams stand out on each level's dust, and no line crosses a beacon's number. In sixteen windows
  from 320 pixels wide, with Chromium's default fonts, the masthead is clear of the rim's numbers,
  and the strip and the log hold their text.
- With forced colors, dark or light, and without them, the stars' shapes and the gauge's bar can be
  read. A ready guess's button, a pass that's set aside and the chosen pass, mass and weight stand
  out.
- After the browser resets its graphics, the picture comes back as it was, with its dust or without,
  and the survey is unchanged.

**Smoothness was only measured by hand.** A drag flies no legs, so it stays smooth with six masses
and 24 slow beacons. No test would notice if that changed.

## Where the code and its checks live

The code is in site/src, where rules/ has the pure rules, state/ has the vars and handlers, views/
has the markup, and paint/ draws the canvas.

- Claims and proofs are in rules/, beside the code that they're about. The one claim about the whole
  page is in app.stet.
- A module's tests are in the .tests file of the same name, and those in rules/ open no page.
  app.tests plays the example above, and tries the sixteen windows.
- Four rules that span modules have page tests of their own: advice.tests, gold_beams.tests,
  readiness.tests and set_aside.tests.
- The tests share the tools in helpers.tests, and the survey in deep_77.tests.
- At the project's top, the scripts in test/ stage forced colors and a graphics reset.

A claim's figures, a spec function and a test's plain model repeat the code on purpose. Keep them
apart from it, so that one slip can't change both.

    stet prove          # proves the claims
    stet test           # runs the tests, many of them in Chromium
    stet test --scripts # also runs those in test/, which need Python 3 too

After a change to the physics or to how clouds are made, check that no cloud has changed. It takes
about six minutes on four cores.

    stet build slow/every_cloud.stet && tmp/every_cloud

The page uses Stet's look, data_table, dialog, toasts, tooltips, shortcuts, icons, undo and perlin.
It leaves out zoomable, because a drag on the cloud already moves things and the whole rim has to
stay in view, and panes, because the console has nothing to gain from being resized.

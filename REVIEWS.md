# Reviews

## 2027-01-08, at cc46954

One small bug was found, and three gaps are left for the owner to decide. A beacon is given as from,
angle, speed.

### Bug: a finished cloud's own link doesn't let you play it again

- **Input.** Open `/?cloud=deep-77`, send any beacon, blow the dust away and say yes. Then open
  `/?cloud=deep-77` again, which is what the link button copies. A new tab does the same.
- **Right answer.** A fresh survey of that cloud, with its dust and 24 beacons, or an offer of one.
  README.md says "A cloud whose planets have been seen may be played again by its link", which is
  the owner's answer (1d6c2ec), and just after a miss is when a player would want that.
- **What it did.** It showed the finished survey again, with its planets, log and verdict, and no
  message. No beacon can be sent. The same link does start afresh once another cloud has been opened
  in between. Nothing is lost.

### For the owner to decide

README.md allows each of these, and each was seen. All start in spark-3, the first cloud, whose
planet is 6 at C10. Send 130°, 10° R, 18 and 130°, 20° R, 15, wait for both, and place 1 at J11.

1. **A ready guess can earn no stars.** The advice is "Every pass matches. Blow the dust away when
   you're ready." The green button asks nothing, and the verdict is "The dust kept its secret", with
   six of eight beacons unused. Only README.md warns that a ready guess can be wrong, and the help
   just says to "see if you were right". Should the page warn, or ask for passes from several sides?
2. **A beacon that's still inside doesn't hold the button back.** Send 179°, 20° R, 12, and choose
   beacon 1 before its news comes. The guess is called ready, and becomes final unasked. Then beacon
   3's news refutes it: "80% fit", "2 of 3 matched". Should it ask while a beacon is inside?
3. **The gauge and the advice can seem to disagree.** Send 270°, 0°, 16 instead, set it aside, and
   choose beacon 1. The gauge is a green "100% fit", "2 of 2 matched, 1 set aside". The advice is
   "Beacon 1 matches, but some others don't. Choose one to study it." It doesn't say that the only
   miss is the pass that was set aside. Should it? Counting that pass is the safer rule, as the
   guess is wrong.

### What was tried, and held

This was all in Chromium, on the real clock, with mouse, key and touch events.

- 48 drawn surveys of all four levels, with 303 passes, against a separate model of the rules. Every
  figure in the log agreed, and so did the fits, gauge, readiness, question and stars. After passes
  were set aside and brought back, the text and the canvas's pixels were as before.
- X with Caps Lock, Shift and Ctrl, on a slider, during a drag and behind dialogs. Enter held on
  "Blow the dust away". A right click during a drag, and a drag off the canvas and then Undo.
- Double clicks and taps where one button replaces another, such as a level and then "Leave", in
  eight windows, and "Blow the dust away" and then "Next cloud" with reduced motion.
- Three tabs, one slowed sixfold, during 90 quick moves and toggles. All agreed, and Undo was kept.
- A save that's cut short, or has repeated beacons or impossible numbers set aside. Full storage,
  which the page warns of. Eight odd links.
- 24 slow beacons with six masses: sorting and scrolling the log, and the toggle on three sizes of
  phone. A drag's worst frame took 83 ms in headless Chromium, and a search for a rival 133 ms.

Other browsers and screen readers weren't tried, and the beams' places weren't worked out afresh.

## 2027-01-08, a second look, at 0cbc159

This went where the review above didn't. It found two small bugs in what's shown, and two gaps for
the owner to decide. No work was lost, and no figure was wrong. The bug and gaps above still stand.

### Bug: with high contrast on, every verdict shows three stars

- **Input.** Turn on forced colors, as a Windows contrast theme does. I used Chromium's emulation of
  `forced-colors: active`, both dark and light. Open the first cloud, place nothing, blow the dust
  away and say yes.
- **Right answer.** No stars. README.md says "Three stars go to the exactly right guess, and to no
  other."
- **What it did.** It showed three solid stars beside "The dust kept its secret", just like those
  that the right guess, 6 at C10, gets. The verdict's words are right.

### Bug: the dust vanishes when the browser resets its graphics

- **Input.** Open the first cloud with the canvas drawn by the GPU, and restart Chromium's GPU
  process, as happens when it crashes. I used DevTools' `Browser.crashGpuProcess`, with the flags
  `--enable-gpu --use-angle=swiftshader --enable-unsafe-swiftshader --ignore-gpu-blocklist
  --enable-gpu-rasterization`. It happened three times out of three, once in deep-77.
- **Right answer.** The dust comes back with the rest of the picture. SPEC.md's cloud is opaque
  until the player blows it away.
- **What it did.** The rim, grid, paths and masses came back, but over empty, starry space. Sending
  a beacon, adding a mass and resizing the window didn't bring the dust back, though a reload did.
  No planet is given away, and the survey can go on.

### For the owner to decide

1. **A small phone that's held sideways gets a tiny cloud.** At 568 by 320 it's 89 pixels across,
   with the grid's dots 4 pixels apart. In TICKET.md's survey the masses overlap and hide the beams,
   and the rows' labels run together. It's 110 across at 639 by 360, one of the tested windows, and
   172 at 640 by 360. Should windows under 640 wide get more cloud, or a hint to turn the phone?
2. **A reload can change which mass is chosen, and so move the beams.** In TICKET.md's survey,
   choose 7 at J11 and beacon 5, which "bent 4.3° to its left". Reload, and choose beacon 5 again.
   Now 5 at H8 is chosen, and it "bent 2.7° to its left". README.md doesn't promise to save the
   choice, or say that it's dropped. Should it be saved, now that the beams depend on it?

### What was tried, and held

This was the site that `stet release` makes, from a plain file server, in headless Chromium.

- **The beams, worked out afresh** by a separate, finer integrator, in 60 drawn surveys of all four
  levels, with right, missing and wrong masses. All 986 passes agreed on whether there's a beam. The
  279 beams were within 1% of the cloud's radius and 1°, and "Try beacon" always named the sharpest.
- 700 drawn placings, drags, cancelled drags, throws, nudges, weighings, removals, undos and redos,
  against a model. The masses, the chosen one and the save agreed after each.
- 24 numbers round the rim, bunched and scattered, in four windows. None overlapped or was cut off,
  and each of 288 presses chose its own pass.
- Storage that's blocked, or full, with a visit to another tab. Back and Forward between links, and
  Back to an unanswered "Leave this cloud?". A clipboard that refuses the link.
- Keys after the focused button is disabled, and digits by Shift or the number pad. A dialog opened
  in the middle of a drag, and Enter held on "New cloud". On a Russian layout the key in A's place
  adds no mass, though Ctrl+Z works.
- 100 new clouds in one tab, with no growth in nodes or listeners, and under 1 MB in the JS heap.

Other browsers, real phones and screen readers still haven't been tried, though every control has a
name in Chromium's accessibility tree.

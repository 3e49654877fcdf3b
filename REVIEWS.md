# Reviews

## 2027-01-08, at cc46954

One small bug was found, and three gaps are left for the owner to decide. A beacon is given as from,
angle, speed.

### Bug: a finished cloud's own link doesn't let you play it again

- **Input.** Open `/?cloud=deep-77`, send any beacon, blow the dust away and say yes. Then open
  `/?cloud=deep-77` again, which is what the link button copies. A new tab does the same.
- **Right answer.** A fresh survey of that cloud, with its dust and 24 beacons, or an offer of one.
  README.md says "A cloud whose planets have been seen may be played again by its link", which is
  the owner's answer (1d6c2ec), and just after a miss is when a player would want that.
- **What it did.** It showed the finished survey again, with its planets, log and verdict, and no
  message. No beacon can be sent. The same link does start afresh once another cloud has been opened
  in between. Nothing is lost.

### For the owner to decide

README.md allows each of these, and each was seen. All start in spark-3, the first cloud, whose
planet is 6 at C10. Send 130°, 10° R, 18 and 130°, 20° R, 15, wait for both, and place 1 at J11.

1. **A ready guess can earn no stars.** The advice is "Every pass matches. Blow the dust away when
   you're ready." The green button asks nothing, and the verdict is "The dust kept its secret", with
   six of eight beacons unused. Only README.md warns that a ready guess can be wrong, and the help
   just says to "see if you were right". Should the page warn, or ask for passes from several sides?
2. **A beacon that's still inside doesn't hold the button back.** Send 179°, 20° R, 12, and choose
   beacon 1 before its news comes. The guess is called ready, and becomes final unasked. Then beacon
   3's news refutes it: "80% fit", "2 of 3 matched". Should it ask while a beacon is inside?
3. **The gauge and the advice can seem to disagree.** Send 270°, 0°, 16 instead, set it aside, and
   choose beacon 1. The gauge is a green "100% fit", "2 of 2 matched, 1 set aside". The advice is
   "Beacon 1 matches, but some others don't. Choose one to study it." It doesn't say that the only
   miss is the pass that was set aside. Should it? Counting that pass is the safer rule, as the
   guess is wrong.

### What was tried, and held

This was all in Chromium, on the real clock, with mouse, key and touch events.

- 48 drawn surveys of all four levels, with 303 passes, against a separate model of the rules. Every
  figure in the log agreed, and so did the fits, gauge, readiness, question and stars. After passes
  were set aside and brought back, the text and the canvas's pixels were as before.
- X with Caps Lock, Shift and Ctrl, on a slider, during a drag and behind dialogs. Enter held on
  "Blow the dust away". A right click during a drag, and a drag off the canvas and then Undo.
- Double clicks and taps where one button replaces another, such as a level and then "Leave", in
  eight windows, and "Blow the dust away" and then "Next cloud" with reduced motion.
- Three tabs, one slowed sixfold, during 90 quick moves and toggles. All agreed, and Undo was kept.
- A save that's cut short, or has repeated beacons or impossible numbers set aside. Full storage,
  which the page warns of. Eight odd links.
- 24 slow beacons with six masses: sorting and scrolling the log, and the toggle on three sizes of
  phone. A drag's worst frame took 83 ms in headless Chromium, and a search for a rival 133 ms.

Other browsers and screen readers weren't tried, and the beams' places weren't worked out afresh.

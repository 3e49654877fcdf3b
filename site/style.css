@import "stet/look";

@palette { color: #ffc46b; gray: cool }

/* Gold is what was seen, blue is what's predicted, green is where the two agree, and red is where
   they don't. src/paint/colors.stet repeats those and --set-aside, for the canvas. */
:root {
  --seen: #ffc46b;
  --predicted: #7fe3ff;
  --matched: #8dffb8;
  --missed: #ff8296;
  --set-aside: #8f8dad;
  --space: #06060f;
  --panel: #0e0e1c;
  --rule: #24243c;
  --font-size: 14px;
  --font-heading: "Iowan Old Style", "Palatino Linotype", Palatino, Georgia, serif;
}

body, .observatory { background: var(--space) }

.observatory {
  display: grid;
  grid-template: "stage console" minmax(0, 1fr) "coach console" auto / minmax(0, 1fr) 27rem;
  height: 100dvh;
}

.stage { grid-area: stage; position: relative; background: var(--space) }

.stage canvas {
  position: absolute;
  width: 100%;
  height: 100%;
  touch-action: none;
  user-select: none;
  outline-offset: -2px;
}

/* The masthead lies over the corners of the canvas, and lets presses through. */
.masthead {
  grid-area: stage;
  z-index: 1;
  align-self: start;
  display: flex;
  align-items: start;
  gap: 0.25rem;
  padding: 1rem 1.2rem;
  pointer-events: none;
}

.masthead button { flex: none; pointer-events: auto }
.masthead hgroup { margin-right: auto }
.masthead h1 { font-size: 1.45rem; font-weight: 400; line-height: 1.1; letter-spacing: 0 }
.masthead p { display: grid; justify-items: start; color: #aaa6d6 }
.masthead b { color: var(--seen); font-weight: 500 }

/* The console */

.console {
  grid-area: console;
  display: flex;
  flex-direction: column;
  overflow-y: auto;
  background: var(--panel);
  border-left: 1px solid var(--rule);
  font-variant-numeric: tabular-nums;
}

.console > section {
  display: flex;
  flex-direction: column;
  gap: 0.45rem;
  padding: 0.8rem 1.1rem;
  border-bottom: 1px solid var(--rule);
}

.console section > :is(header, footer) { display: flex; align-items: center; gap: 0.6rem }
.console small, .supply { color: var(--muted-foreground) }

.console h2 {
  margin: 0 auto 0 0;
  font: 600 0.72rem var(--font-sans);
  letter-spacing: 0.14em;
  text-transform: uppercase;
  color: #aaa6d6;
}

.launcher footer button { flex: none }
.dial { display: grid; grid-template-columns: 3rem 1fr 4.4rem; align-items: center; gap: 0.5rem }
.dial input { width: 100%; min-width: 0 }
.dial b { text-align: right; font-weight: 500; white-space: nowrap }

.console > .evidence { flex: 1 1 0; min-height: 11rem }
.evidence .passes { min-height: 0; border: 0 }
.passes tr { --row-background: var(--panel) }
.passes th { background: var(--panel) }
.passes :is(td, th) { padding: 0.25rem 0.15rem; font-size: 0.8rem; line-height: 1.3 }
/* Fixed columns don't shift about as the predictions change under a drag. */
.passes table { table-layout: fixed; width: 100% }
.passes th:nth-child(1) { width: 2.2rem }
.passes th:nth-child(2) { width: 19% }
.passes th:nth-child(3) { width: 14% }
.passes th:nth-child(4) { width: 15.5% }
.passes th:nth-child(7) { width: 12.5% }
.passes th:nth-child(8) { width: 10%; text-align: center; white-space: normal; line-height: 1.1 }
.passes :is(td, th):nth-child(8) { padding: 0 }
.passes tbody tr { cursor: pointer }
.passes tr.chosen { --row-background: #20203a }
.passes .sent { font-size: 0.72rem }
.seen { color: var(--seen) }
.predicted { color: var(--predicted) }
.matched { color: var(--matched) }
.legend { font-size: 0.75rem }
.legend::before { content: "● " }
.evidence > header { flex-wrap: wrap }
.other-paths { display: flex; align-items: center; gap: 0.4rem; font-size: 0.8rem }

.pass-number {
  width: 1.6rem;
  height: 1.6rem;
  border: 1px solid #55537c;
  border-radius: 50%;
  text-align: center;
  font-weight: 600;
}

.pass-number[aria-pressed="true"] { background: white; color: var(--space) }

/* It fills its cell, and lies over the row's link, so that a finger doesn't choose the pass. */
.aside-toggle {
  position: relative;
  z-index: 1;
  display: grid;
  place-items: center;
  width: 100%;
  height: 2.5rem;
  color: var(--muted-foreground);
}

.aside-toggle svg { box-sizing: content-box; padding: 0.3rem; border-radius: 0.4rem }
.aside-toggle[aria-pressed="true"] svg { background: var(--set-aside); color: var(--space) }
.aside-toggle:disabled { opacity: 0.35 }

.set-aside :is(.sent, .seen, .predicted, .fit, .pass-number) { color: var(--set-aside) }
.set-aside .pass-number[aria-pressed="true"] { background: var(--set-aside); color: var(--space) }

.console .trials > header { gap: 0.2rem }
.trial-list { display: flex; flex-wrap: wrap; align-items: center; gap: 0.3rem; min-height: 1.8rem }
.trial { padding: 0.2rem 0.55rem; border-radius: 1rem; font-size: 0.8rem }

.masses {
  display: grid;
  grid-template-columns: 3.25rem repeat(9, 1fr);
  align-items: center;
  gap: 0.25rem;
}

.masses button { height: 1.9rem; border-radius: 0.4rem; text-align: center; font-weight: 600 }
.trial, .masses button { border: 1px solid #2d5266; color: var(--predicted) }
.masses button:disabled { opacity: 0.35 }
.trials [aria-pressed="true"] { background: var(--predicted); color: var(--space) }

.console > .verdict {
  padding-block: 1.2rem;
  outline: 0;
  background: linear-gradient(#221a3c, var(--panel));
}

.verdict h2 {
  font: 1.45rem var(--font-heading);
  letter-spacing: 0;
  text-transform: none;
  color: white;
}

.verdict ul { display: grid; gap: 0.25rem; margin: 0; padding: 0 }
.verdict li { display: flex; justify-content: space-between; margin: 0 }
.stars { font-size: 1.5rem; color: #8886b0; white-space: nowrap }
.earned { color: var(--seen); text-shadow: 0 0 0.8rem #ffc46b99 }
.missed { color: var(--missed) }

/* The verdict waits for the gale, so as not to spoil it. */
@media (prefers-reduced-motion: no-preference) {
  .verdict > * { animation: appear 0.8s 1.4s backwards }
}

@keyframes appear { from { opacity: 0 } }

/* The strip under the cloud has room for the longest advice, so that none resizes the canvas. */

.coach {
  grid-area: coach;
  display: flex;
  align-items: center;
  gap: 1.2rem;
  min-height: 5rem;
  padding: 0 1.4rem;
  background: var(--panel);
  border-top: 1px solid var(--rule);
  --gauge: var(--predicted);
}

.coach p { flex: 1; margin: 0; line-height: 1.35 }
.coach.solved { --gauge: var(--matched) }
.coach > button { flex: none; height: 2.6rem }
.gale.ready { background: var(--matched); color: var(--space); box-shadow: 0 0 1.4rem #8dffb866 }
.gauge { flex: none; display: grid; gap: 0.15rem; width: 7.5rem; color: var(--gauge) }
.gauge :is(b, span) { white-space: nowrap }
.gauge small { color: var(--muted-foreground) }
.gauge small:has(span) { margin-top: 0.1rem; line-height: 1.1 }
.gauge-track { height: 5px; border-radius: 3px; overflow: hidden; background: var(--rule) }
.gauge-track div { height: 100%; background: var(--gauge); transition: width 0.12s }

/* Dialogs */

dialog { background: var(--panel); border: 1px solid var(--rule) }
dialog h2 { font: 1.5rem var(--font-heading); letter-spacing: 0 }

.levels { display: grid; grid-template-columns: 1fr 1fr; gap: 0.6rem }

.level {
  display: grid;
  place-content: end start;
  min-height: 8rem;
  padding: 0.8rem;
  border: 1px solid var(--rule);
  border-radius: 0.6rem;
  background: radial-gradient(circle at 82% 12%, var(--tints), transparent 68%) var(--space);
}

.level:hover { border-color: var(--seen) }
.level b { font: 1.25rem var(--font-heading) }
.level-spark { --tints: #c8623e, #7c2e8099 36% }
.level-twins { --tints: #b84286, #3e3eb099 36% }
.level-nursery { --tints: #247c92, #803ca899 36% }
.level-deep { --tints: #ac2c3a, #2c307c99 36% }

dialog.help { width: min(40rem, 100vw - 2rem); max-width: none }
.help li + li { margin-top: 0.5rem }
.help h2 { outline: 0 }

/* A contrast theme would hide the backgrounds that these are read by, so they get its own color. */
@media (forced-colors: active) {
  .gauge-track { outline: 1px solid CanvasText }

  .gauge-track div, .gale.ready, .pass-number[aria-pressed="true"] {
    forced-color-adjust: none;
    background: Highlight;
    color: HighlightText;
    outline-color: CanvasText;
    box-shadow: none;
  }
}

/* Smaller screens */

@media (max-width: 1180px), (max-height: 520px) {
  .observatory {
    grid-template:
      "masthead console" auto "stage console" minmax(0, 1fr) "coach console" auto
      / minmax(0, 1fr) 24rem;
  }

  /* The canvas's corners are too small to hold the masthead. */
  .masthead { grid-area: masthead; padding: 0.7rem 1.1rem 0.2rem }
  .masthead h1 { font-size: 1.1rem }
  .masthead p { display: flex; flex-wrap: wrap; column-gap: 0.3rem; font-size: 0.8rem }

  .coach {
    flex-wrap: wrap;
    align-content: center;
    justify-content: space-between;
    gap: 0.2rem 0.4rem;
    min-height: 8.2rem;
    padding: 0.4rem 1.1rem;
  }

  .coach p {
    order: -1;
    flex: 100%;
    display: flex;
    align-items: center;
    min-height: 3lh;
    font-size: 0.83rem;
  }

  .gauge { flex: 1 0 6.75rem; max-width: 7.5rem }
  .gauge b { font-size: 0.83rem }
  .evidence .passes { margin-inline: -1.1rem }
}

/* On a phone the cloud stays in view while the controls scroll under it. */
@media (max-width: 700px), (max-width: 1000px) and (orientation: portrait), (max-height: 520px) {
  html { scroll-padding-top: min(100vw, 54svh) }
  .observatory { display: block; height: auto }
  .stage { position: sticky; top: 0; z-index: 5; height: min(100vw, 54svh) }
  .console { overflow: visible; border-left: 0 }
  .console > .evidence { flex: none }
  .masses button { height: 2.4rem }
  .passes :is(td, th) { font-size: 0.75rem }
}

/* The log needs the whole width of a narrow phone. */
@media (max-width: 380px) {
  .evidence .passes { padding-inline: 0 }
  .passes :is(td, th) { padding-inline: 0.1rem }
  .passes :is(td, th), .passes .sent { font-size: 0.7rem }
}

/* On a phone that's held sideways, they scroll beside it. */
@media (max-height: 520px) and (min-width: 640px) {
  html { scroll-padding-top: 0 }
  .observatory { padding-left: calc(100% - 24rem) }
  .stage { position: fixed; inset: 0 24rem 0 0; height: auto }
}

@import "stet/look";

@palette { color: #ffc46b; gray: cool }

/* Gold is what was seen, blue is what's predicted, and green is where the two agree. */
:root {
  --seen: #ffc46b;
  --predicted: #7fe3ff;
  --matched: #8dffb8;
  --space: #06060f;
  --panel: #0e0e1c;
  --rule: #24243c;
  --font-size: 14px;
  --font-heading: "Iowan Old Style", "Palatino Linotype", Palatino, Georgia, serif;
}

body { background: var(--space) }

.observatory {
  display: grid;
  grid-template: "stage console" minmax(0, 1fr) "coach console" auto / minmax(0, 1fr) 27rem;
  height: 100dvh;
}

.stage { grid-area: stage; position: relative; background: var(--space) }

.stage canvas {
  position: absolute;
  width: 100%;
  height: 100%;
  touch-action: none;
  user-select: none;
  outline-offset: -2px;
}

.masthead { grid-area: stage; z-index: 1; padding: 1.1rem 1.4rem; pointer-events: none }
.masthead h1 { max-width: 9em; font-size: 1.6rem; font-weight: 400; line-height: 1.1 }

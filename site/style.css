@import "stet/look";
@import "./layouts.css";

@palette { color: #c8413f; gray: warm }

:root {
  --font-heading: "Iowan Old Style", "Palatino Linotype", Palatino, Georgia, "DejaVu Serif", serif;
  --radius: 10px;
  --parchment: #fffaf0;
  --ink: #2b2338;
  --muted-ink: #625870;
  /* This marks the cursor, the plumb line, and the leg, kingdom or card that is current. */
  --current-red: #d6403d;
  --stone: #566179;
  --mortar: #2d3448;
  --tile-size: 2.7rem;
}

/* Each climate colors the sky and the land. */
.meadow {
  --sky: #6db3e8, #bfe2f5 55%, #fdf0d2; --sun: #fff6cf; --cloud: #ffffffb8;
  --far: #b4d0dd; --near: #a5cda4; --turf: #6fb253; --leaves: #4e9450; --earth: #4d382f;
}
.shore {
  --sky: #3fb0d4, #a9e6e6 55%, #fff6dc; --sun: #fffbe6; --cloud: #ffffffc4;
  --far: #a8dbe0; --near: #7cc8cf; --turf: #f0d9a0; --leaves: #2f9773; --earth: #55433a;
}
.forest {
  --sky: #7fb7b4, #cfe4c8 55%, #f7efc4; --sun: #fffbe0; --cloud: #ffffff8c;
  --far: #a5c6b1; --near: #7fae8e; --turf: #4f9152; --leaves: #2b6449; --earth: #382e28;
}
.desert {
  --sky: #b784c0, #f7ae94 50%, #ffe2a3; --sun: #fff3cd; --cloud: #ffe9dc8c;
  --far: #eeb092; --near: #e0966f; --turf: #eec178; --leaves: #56824f; --earth: #62352c;
}
.snow {
  --sky: #8a9fd6, #cdd7f0 55%, #fbe9ec; --sun: #fffdf5; --cloud: #ffffffa8;
  --far: #f4f5fd; --near: #bfcce8; --turf: #ffffff; --leaves: #41697a; --earth: #3c4058;
}
.night {
  --sky: #171a45, #3b3a7c 55%, #9a6597; --sun: #fdf3cf; --cloud: #b9aee62b;
  --far: #575091; --near: #45447f; --turf: #4d8577; --leaves: #24405a; --earth: #211d33;
  --window: #ffc94d; --stone: #2c3352; --mortar: #a5b0d9;
}

/* This is the Wide layout. The others are in layouts.css. */
.game {
  display: grid;
  grid-template:
    "brief   stage   menu" auto
    "brief   stage   ledger" minmax(18rem, 1fr)
    "console console console" auto
    / minmax(15rem, 1fr) minmax(0, 3fr) minmax(15rem, 1fr);
  min-height: 100dvh;
  overflow: clip;
  outline: none;
  color: var(--ink);
  background: linear-gradient(var(--sky) 80%);
}

/* A convoy's buttons go above the brief, so that they stay put when the clue changes. */
.game.convoy {
  grid-template-areas:
    "switcher stage   menu"
    "switcher stage   ledger"
    "brief    stage   ledger"
    "console  console console";
  grid-template-rows: min-content min-content 1fr auto;
}

/* The scenery spills out of the stage, and everything else sits on top of it. */
.stage, .brief, .switcher, .menu, .ledger, .console, .verdict { position: relative }
.stage { grid-area: stage }

h1, h2, h3 { font-family: var(--font-heading) }

.brief, .ledger {
  align-self: start;
  max-width: 19rem;
  padding: 1rem 1.1rem;
  border-radius: 14px;
  background: #fffaf0f5;
  box-shadow: 0 4px 18px #1c123326;
}

.console {
  grid-area: console;
  display: grid;
  grid-template: "advice advice advice" "helm hold actions" / 1fr auto 1fr;
  align-items: center;
  gap: 0.6rem 1.25rem;
  padding: 0.4rem 1rem 0.9rem;
  color: var(--parchment);
}

.advice { grid-area: advice; margin: 0; text-align: center }
.advice.notice { color: #ffd977 }

.helm, .actions { display: flex; gap: 0.35rem }
.helm { grid-area: helm; justify-content: end }
.actions { grid-area: actions }

.control {
  min-width: 2.75rem;
  height: 2.75rem;
  padding: 0;
  border: 1px solid #ffffff30;
  background: #ffffff1c;
  color: var(--parchment);
  font-size: 1.1rem;
  touch-action: manipulation;
}
.control.worded { padding: 0 1rem; font-size: 1rem }
.control:enabled:hover { background: #ffffff38 }
.console.away { visibility: hidden }

.gold {
  height: 2.75rem;
  padding: 0 1.3rem;
  border: 0;
  background: #f7cd6b;
  box-shadow: inset 0 -4px #c9932f;
  color: #45280a;
  font: 700 1.05rem var(--font-heading);
}
.gold:hover { background: #ffdd8c }
.gold.ready { animation: beckon 0.8s infinite alternate }
@keyframes beckon { to { box-shadow: inset 0 -4px #c9932f, 0 0 22px 4px #ffd977 } }

:is(.console, .verdict) :focus-visible { outline: 3px solid #fff; outline-offset: 2px }

/* At the bottom, a toast would cover the verdict's buttons. */
.toasts { --toasts-inset: 4rem 1rem auto auto }

@media (prefers-reduced-motion: reduce) {
  *, ::before, ::after { animation: none !important; transition: none !important }
}

/* High-contrast mode recolors only the picture's sky, so whatever is over the rest needs a ground of
   its own. It doesn't recolor a button that is current, so the panels' own colors give way there. */
@media (forced-colors: active) {
  .console, .verdict { background: Canvas }
  .gold { border: 2px solid }
  .control:disabled { border-style: dashed; opacity: 1 }

  button:is([aria-current="true"], [aria-pressed="true"]) {
    background: linear-gradient(Highlight, Highlight) Canvas !important;
    box-shadow: none !important;
    color: HighlightText !important;
    outline-color: CanvasText;

    * { color: inherit !important }
  }
}

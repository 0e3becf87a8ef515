@import "stet/look";

@palette { color: #c8413f; gray: warm }

:root {
  --font-heading: "Iowan Old Style", "Palatino Linotype", Palatino, Georgia, "DejaVu Serif", serif;
  --radius: 10px;
  --parchment: #fffaf0;
  --ink: #2b2338;
  --stone: #566179;
  --mortar: #2d3448;
  --tile-size: 2.7rem;
}

/* Each climate colors the sky and the land. */
.meadow {
  --sky: #6db3e8, #bfe2f5 55%, #fdf0d2; --sun: #fff6cf; --cloud: #ffffffb8;
  --far: #b4d0dd; --near: #a5cda4; --turf: #6fb253; --leaves: #4e9450; --earth: #4d382f;
}
.shore {
  --sky: #3fb0d4, #a9e6e6 55%, #fff6dc; --sun: #fffbe6; --cloud: #ffffffc4;
  --far: #a8dbe0; --near: #7cc8cf; --turf: #f0d9a0; --leaves: #2f9773; --earth: #55433a;
}
.forest {
  --sky: #7fb7b4, #cfe4c8 55%, #f7efc4; --sun: #fffbe0; --cloud: #ffffff8c;
  --far: #a5c6b1; --near: #7fae8e; --turf: #4f9152; --leaves: #2b6449; --earth: #382e28;
}
.desert {
  --sky: #b784c0, #f7ae94 50%, #ffe2a3; --sun: #fff3cd; --cloud: #ffe9dc8c;
  --far: #eeb092; --near: #e0966f; --turf: #eec178; --leaves: #56824f; --earth: #62352c;
}
.snow {
  --sky: #8a9fd6, #cdd7f0 55%, #fbe9ec; --sun: #fffdf5; --cloud: #ffffffa8;
  --far: #f4f5fd; --near: #bfcce8; --turf: #ffffff; --leaves: #41697a; --earth: #3c4058;
}
.night {
  --sky: #171a45, #3b3a7c 55%, #9a6597; --sun: #fdf3cf; --cloud: #b9aee62b;
  --far: #575091; --near: #45447f; --turf: #4d8577; --leaves: #24405a; --earth: #211d33;
  --window: #ffc94d; --stone: #2c3352; --mortar: #a5b0d9;
}

.game {
  display: grid;
  grid-template:
    "brief   stage   menu" auto
    "brief   stage   ledger" minmax(18rem, 1fr)
    "console console console" auto
    / minmax(15rem, 1fr) minmax(0, 3fr) minmax(15rem, 1fr);
  min-height: 100dvh;
  overflow: clip;
  outline: none;
  color: var(--ink);
  background: linear-gradient(var(--sky) 80%);
}

/* A convoy's buttons go above the brief, so that they stay put when the clue changes. */
.game.convoy {
  grid-template-areas:
    "switcher stage   menu"
    "switcher stage   ledger"
    "brief    stage   ledger"
    "console  console console";
  grid-template-rows: min-content min-content 1fr auto;
}

/* The scenery spills out of the stage, and everything else sits on top of it. */
.stage, .brief, .switcher, .menu, .ledger, .console, .verdict { position: relative }
.stage { grid-area: stage }

h1, h2, h3 { font-family: var(--font-heading) }

.brief, .ledger {
  align-self: start;
  max-width: 19rem;
  padding: 1rem 1.1rem;
  border-radius: 14px;
  background: #fffaf0f5;
  box-shadow: 0 4px 18px #1c123326;
}

.console {
  grid-area: console;
  display: grid;
  grid-template: "advice advice advice" "helm hold actions" / 1fr auto 1fr;
  align-items: center;
  gap: 0.6rem 1.25rem;
  padding: 0.4rem 1rem 0.9rem;
  color: var(--parchment);
}

.advice { grid-area: advice; margin: 0; text-align: center }
.advice.notice { color: #ffd977 }

.helm, .actions { display: flex; gap: 0.35rem }
.helm { grid-area: helm; justify-content: end }
.actions { grid-area: actions }

.control {
  min-width: 2.75rem;
  height: 2.75rem;
  padding: 0;
  border: 1px solid #ffffff30;
  background: #ffffff1c;
  color: var(--parchment);
  font-size: 1.1rem;
  touch-action: manipulation;
}
.control.worded { padding: 0 1rem; font-size: 1rem }
.control:enabled:hover { background: #ffffff38 }
.console.away { visibility: hidden }

.gold {
  height: 2.75rem;
  padding: 0 1.3rem;
  border: 0;
  background: #f7cd6b;
  box-shadow: inset 0 -4px #c9932f;
  color: #45280a;
  font: 700 1.05rem var(--font-heading);
}
.gold:hover { background: #ffdd8c }
.gold.ready { animation: beckon 0.8s infinite alternate }
@keyframes beckon { to { box-shadow: inset 0 -4px #c9932f, 0 0 22px 4px #ffd977 } }

:is(.console, .verdict) :focus-visible { outline: 3px solid #fff; outline-offset: 2px }

/* At the bottom, a toast would cover the verdict's buttons. */
.toasts { --toasts-inset: 4rem 1rem auto auto }

@media (prefers-reduced-motion: reduce) {
  *, ::before, ::after { animation: none !important; transition: none !important }
}

/* High-contrast mode doesn't recolor the picture, so whatever is over it needs a ground of its own.
   Nor does it recolor a button that is current, so the panels' own colors have to give way there. */
@media (forced-colors: active) {
  .console, .verdict { background: Canvas }
  .gold { border: 2px solid }
  .control:disabled { border-style: dashed; opacity: 1 }

  button:is([aria-current="true"], [aria-pressed="true"]) {
    background: linear-gradient(Highlight, Highlight) Canvas !important;
    box-shadow: none !important;
    color: HighlightText !important;
    outline-color: CanvasText;

    * { color: inherit !important }
  }
}

/* On a narrow screen the panels go above and below the picture, in place of beside it. */
@media (max-width: 60rem) and (orientation: portrait), (max-width: 56rem) and (min-height: 38rem), (max-width: 38rem) {
  :root { --tile-size: clamp(2.1rem, 9.6vw, 2.7rem) }

  .game {
    grid-template:
      "brief   menu" auto
      "stage   stage" minmax(17rem, 1fr)
      "ledger  ledger" auto
      "console console" auto
      / minmax(0, 1fr) auto;
  }

  .game.convoy {
    grid-template-areas: "switcher menu" "brief menu" "stage stage" "ledger ledger" "console console";
    grid-template-rows: auto auto minmax(17rem, 1fr) auto auto;
  }

  .console {
    grid-template: "advice advice" "hold hold" "helm actions" / minmax(0, 4fr) minmax(0, 5fr);
    gap: 0.45rem 0.6rem;
    padding: 0.4rem 0.5rem 0.6rem;
  }

  /* Room for two lines keeps the picture still when the advice changes. */
  .advice { display: grid; align-content: center; min-height: 2.6em; line-height: 1.3 }
  .helm, .actions { gap: 0.25rem }
  .console .control { flex: 0 1 2.75rem; min-width: 0 }
  .land { padding: 0 0.7rem }
}

/* If it's short too, the panels give up the room that the picture needs, and a wider window doesn't
   get larger tiles unless it's also taller. */
@media (max-width: 56rem) and (38rem <= height <= 52rem), (max-width: 38rem) and (max-height: 52rem) {
  :root { --tile-size: clamp(2.1rem, min(9.6vw, 5.65dvh), 2.7rem) }
  .console { gap: 0.3rem 0.6rem; padding-block: 0.25rem 0.4rem }
  .advice { font-size: 0.82rem; min-height: 2.5em; line-height: 1.25 }

  /* Here any advice fits on one line. */
  @media (min-width: 40rem) { .advice { min-height: 0 } }
}

/* A phone on its side has little height to spare. */
@media (max-height: 32rem) and (min-width: 38.01rem) {
  :root { --tile-size: 1.9rem }
  .game { grid-template-columns: 12.5rem minmax(0, 1fr) 12.5rem; grid-template-rows: auto minmax(13rem, 1fr) auto }
  .console { gap: 0.2rem 0.5rem; padding: 0 0.5rem 0.4rem }
  .control, .gold { min-width: 2.2rem; height: 2.2rem }
}

@import "stet/look";

@palette { color: #2c7a76 }

:root {
  --night: #0b262d;
  --dusk: #143a42;
  --cream: #f6ecd4;
  --dim: #a3c2bd;
  --cord: #ef5640;
  --gold: #ecb93f;
  --font-heading: Georgia, "Liberation Serif", serif;
}

body { background: var(--night) }

main {
  display: grid;
  grid-template:
    "stage stage masthead" auto
    "stage stage side" minmax(0, 1fr)
    "advice puzzles side" auto
    "controls controls side" auto
    / minmax(0, 1fr) auto 21rem;
  height: 100dvh;
  background: var(--night);
  color: var(--cream);
}

h1, h2, p { margin: 0 }

.masthead { grid-area: masthead; padding: 1.25rem 1.25rem 1rem }
.masthead h1 { font-size: 1.8rem; font-style: italic; letter-spacing: -0.01em }
.masthead p { margin-top: 0.2rem; color: var(--dim) }

.stage { grid-area: stage; position: relative; overflow: hidden; background: #1a5458 }
.stage canvas { position: absolute; inset: 0; width: 100%; height: 100%; touch-action: none }
.stage .can-grab { cursor: grab }
.stage .dragging { cursor: grabbing }

.controls {
  grid-area: controls;
  display: grid;
  grid-template-columns: repeat(6, 1fr) minmax(max-content, 0.65fr);
  gap: 0.5rem;
  padding: 0.75rem;
}

.controls button {
  height: auto;
  min-height: 2.75rem;
  padding: 0.25rem 0.5rem;
  border: 0;
  background: #1d4d54;
  color: var(--cream);
  font-weight: 600;
  /* A label that couldn't wrap would push the last button under the side panel. */
  white-space: normal;
  line-height: 1.1;
  touch-action: manipulation;
}

.controls button:last-child { min-width: 2.75rem }
.controls button:hover:enabled { background: #2a6a6e }

.to-puzzles {
  grid-area: puzzles;
  /* This keeps its foot above the padding of the buttons below. */
  position: relative;
  align-self: center;
  height: 2.25rem;
  min-height: 0;
  /* It's no taller than a line of advice, and so takes nothing from the stage. */
  margin: 0.25rem 0.75rem -0.35rem 0;
  border: 1px solid var(--gold);
  background: none;
  color: var(--gold);
  font-weight: 600;
  touch-action: manipulation;
}

.to-puzzles:hover { background: var(--dusk) }

aside {
  grid-area: side;
  display: flex;
  flex-direction: column;
  gap: 1rem;
  padding: 0 1.25rem;
  overflow-y: auto;
}

.gestures { color: var(--dim); font-size: 0.9rem }

aside footer {
  position: sticky;
  bottom: 0;
  display: flex;
  justify-content: space-between;
  margin: auto -0.5rem 0;
  padding: 0.4rem 0 0.75rem;
  background: var(--night);
}

aside footer button { color: var(--dim) }

.help, .puzzle-list { width: min(38rem, 100% - 1.5rem); max-width: none; --border: #2f6067; background: var(--dusk); color: var(--cream) }
.help h2, .puzzle-list h2 { outline: none; font: italic 700 1.5rem var(--font-heading) }
.help p, .help kbd { color: inherit }
.help p { margin: 0.75rem 0 }
.help li + li { margin-top: 0.3rem }
.help b { color: var(--gold) }
.help .shortcuts { display: block; columns: 14rem; column-gap: 2rem }

/* Windows are measured in ems, here and in the other sheets, since larger text needs more room. */
@media (width <= 71.875em) {
  .controls button { flex-direction: column; gap: 0.1rem; min-height: 3.25rem; padding-inline: 0.2rem; font-size: 0.8rem }
}

@media (height <= 46.25em) {
  .masthead { padding-block: 0.6rem }
  aside { gap: 0.6rem }
}

/* Where there's room, a puzzle goes by the ledger, as the notepad does. */
@media (width > 51.25em) and (height >= 38.75em) {
  main.puzzling {
    grid-template:
      "stage masthead" auto
      "stage advice" auto
      "stage side" minmax(0, 1fr)
      "controls side" auto
      / minmax(0, 1fr) 21rem;
  }
}

@media (width <= 51.25em) {
  main {
    /* The stage leaves room for everything down to the buttons. */
    grid-template:
      "masthead puzzles"
      "stage stage" max(min(60svh, 100svh - 17rem), 12rem)
      "summary summary"
      "advice advice"
      "controls controls"
      "side side"
      / minmax(0, 1fr) auto;
    height: auto;
  }

  .masthead { padding: 0.6rem 0 0.6rem 0.75rem }
  .to-puzzles { margin-block: 0 }
  .masthead h1 { font-size: 1.35rem }
  .masthead p { margin: 0; font-size: 0.85rem }

  /* There are three buttons in the first row, and four in the second. */
  .controls { display: flex; flex-wrap: wrap }
  .controls button { flex: 1 1 30%; flex-direction: row; gap: 0.35rem; min-height: 2.75rem }
  .controls button:nth-child(4) { flex-basis: 29% }
  .controls button:nth-child(5) { flex-basis: 27% }
  .controls button:nth-child(6) { flex-basis: 22.5% }
  .controls button:nth-child(7) { flex-basis: 14.5% }

  aside { padding: 0 0.75rem; overflow: visible }
  aside footer { position: static }
}

/* A puzzle needs more room than the advice, and takes it from the subtitle and the stage. */
@media (width <= 51.25em) {
  main.puzzling { grid-template-rows: auto max(min(60svh, 100svh - 19.25rem), 10rem) }
  .puzzling .masthead p { display: none }
  .puzzling .controls { padding-top: 0.4rem }
}

/* A small phone on its side is short, so the buttons take one row and the summary goes by the title. */
@media (width >= 30em) and (width <= 51.25em) and (height <= 35em) {
  main {
    grid-template:
      "masthead summary summary"
      "stage stage stage" max(100svh - 10.5rem, 8rem)
      "advice advice puzzles"
      "controls controls controls"
      "side side side"
      / auto minmax(0, 1fr) auto;
  }

  main.puzzling {
    grid-template:
      "masthead summary summary"
      "stage stage advice" minmax(calc(100svh - 7.25rem), auto)
      "controls controls controls"
      "side side side"
      / auto minmax(0, 1fr) 13.5rem;
  }

  .to-puzzles { margin-top: 0.4rem }
  .masthead { padding-right: 0.75rem }
  .masthead p { display: none }
  .controls { display: grid; padding-block: 0.4rem }
  .controls button { flex-direction: column; gap: 0.1rem }
}

@media (width <= 25em) {
  .controls { gap: 0.35rem; padding-inline: 0.5rem }
  .controls button { font-size: 0.75rem }
  .to-puzzles { margin-right: 0.5rem; padding-inline: 0.5rem; font-size: 0.8rem }
  .to-puzzles svg { display: none }
}

/* There's no room here for an icon beside its label. */
@media (width < 30em) {
  .controls button { flex-direction: column; gap: 0.1rem }
}

/* Large text leaves a phone with less room than the narrowest has otherwise, so rows wrap. */
@media (320px <= width < 20em) {
  .controls button:nth-child(n) { flex-basis: 30% }
  aside footer { flex-wrap: wrap }
}

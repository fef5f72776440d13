@import "stet/look";

@palette { color: #2c7a76 }

:root {
  --night: #0b262d;
  --dusk: #143a42;
  --cream: #f6ecd4;
  --dim: #a3c2bd;
  --cord: #ef5640;
  --gold: #ecb93f;
  --font-heading: Georgia, "Liberation Serif", serif;
}

body { background: var(--night) }

main {
  display: grid;
  grid-template:
    "stage stage masthead" auto
    "stage stage side" minmax(0, 1fr)
    "advice puzzles side" auto
    "controls controls side" auto
    / minmax(0, 1fr) auto 21rem;
  height: 100dvh;
  background: var(--night);
  color: var(--cream);
}

h1, h2, p { margin: 0 }

.masthead { grid-area: masthead; padding: 1.25rem 1.25rem 1rem }
.masthead h1 { font-size: 1.8rem; font-style: italic; letter-spacing: -0.01em }
.masthead p { margin-top: 0.2rem; color: var(--dim) }

.stage { grid-area: stage; position: relative; overflow: hidden; background: #1a5458 }
.stage canvas { position: absolute; inset: 0; width: 100%; height: 100%; touch-action: none }
.stage .can-grab { cursor: grab }
.stage .dragging { cursor: grabbing }

.controls {
  grid-area: controls;
  display: grid;
  grid-template-columns: repeat(6, 1fr) minmax(max-content, 0.65fr);
  gap: 0.5rem;
  padding: 0.75rem;
}

.controls button {
  height: auto;
  min-height: 2.75rem;
  padding: 0.25rem 0.5rem;
  border: 0;
  background: #1d4d54;
  color: var(--cream);
  font-weight: 600;
  /* A label that couldn't wrap would push the last button under the side panel. */
  white-space: normal;
  line-height: 1.1;
  touch-action: manipulation;
}

.controls button:last-child { min-width: 2.75rem }
.controls button:hover:enabled { background: #2a6a6e }

.to-puzzles {
  grid-area: puzzles;
  /* This keeps its foot above the padding of the buttons below. */
  position: relative;
  align-self: center;
  height: 2.25rem;
  min-height: 0;
  /* It's no taller than a line of advice, and so takes nothing from the stage. */
  margin: 0.25rem 0.75rem -0.35rem 0;
  border: 1px solid var(--gold);
  background: none;
  color: var(--gold);
  font-weight: 600;
  touch-action: manipulation;
}

.to-puzzles:hover { background: var(--dusk) }

aside {
  grid-area: side;
  display: flex;
  flex-direction: column;
  gap: 1rem;
  padding: 0 1.25rem;
  overflow-y: auto;
}

.gestures { color: var(--dim); font-size: 0.9rem }

aside footer {
  position: sticky;
  bottom: 0;
  display: flex;
  justify-content: space-between;
  margin: auto -0.5rem 0;
  padding: 0.4rem 0 0.75rem;
  background: var(--night);
}

aside footer button { color: var(--dim) }

.help, .puzzle-list { width: min(38rem, 100% - 1.5rem); max-width: none; --border: #2f6067; background: var(--dusk); color: var(--cream) }
.help h2, .puzzle-list h2 { outline: none; font: italic 700 1.5rem var(--font-heading) }
.help p, .help kbd { color: inherit }
.help p { margin: 0.75rem 0 }
.help li + li { margin-top: 0.3rem }
.help b { color: var(--gold) }
.help .shortcuts { display: block; columns: 14rem; column-gap: 2rem }

/*
The layouts

The rules above, and the sheets in src/, are for a large window. Every change for a smaller one is
here. Windows are measured in ems, so that larger text gets the layout of a smaller window.

- Side by side: the ledger is beside the stage, and the page fills the window.
- Stacked: the ledger is below the buttons, a summary repeats its figures, and the page scrolls.
- Sideways: it's stacked, but on a phone that's on its side, with the buttons in one row.

The sheets in src/ come after this one, so a rule that overrides theirs names an outer element too.
*/

/* A short window has less spacing, in any layout. */
@media (height <= 46.25em) {
  .masthead { padding-block: 0.6rem }
  aside { gap: 0.6rem }
  .notepad li { padding: 0.12rem 0 }
}

/* Side by side */
@media (width > 51.25em) {
  /* Seven buttons fit in a row here only with their icons above their labels. */
  @media (width <= 71.875em) {
    .controls button { flex-direction: column; gap: 0.1rem; min-height: 3.25rem; padding-inline: 0.2rem; font-size: 0.8rem }
  }

  /* Where there's room, a puzzle goes by the ledger, as the notepad does. */
  @media (height >= 38.75em) {
    main.puzzling {
      grid-template:
        "stage masthead" auto
        "stage advice" auto
        "stage side" minmax(0, 1fr)
        "controls side" auto
        / minmax(0, 1fr) 21rem;
    }

    main .brief {
      gap: 0.7rem;
      margin: 0 1.25rem 1rem;
      padding: 0.7rem 0.9rem 0.9rem;
      border-top: 0.6rem solid #a3261b;
      box-shadow: 0 3px 0 #d9cbaa, 0 8px 16px rgb(0 0 0 / 0.35);
    }

    .brief .words { grid-template-columns: 1fr }
    .brief .words > * { padding-block: 0.3rem; border-bottom: 1px solid #b9cfd6 }
    .brief .words h2 { font-size: 1.2rem }
    .brief .goal { order: 0; font: italic 1.05rem/1.25 var(--font-heading) }
    .brief .twirls { font-size: 0.95rem }
    .brief .actions { display: grid; grid-template-columns: 1fr 1fr; gap: 0.4rem }
    .brief .actions > button { font-size: 0.9rem }
  }
}

/* Stacked */
@media (width <= 51.25em) {
  main {
    /* The stage leaves room for everything down to the buttons. */
    grid-template:
      "masthead puzzles"
      "stage stage" max(min(60svh, 100svh - 17rem), 12rem)
      "summary summary"
      "advice advice"
      "controls controls"
      "side side"
      / minmax(0, 1fr) auto;
    height: auto;
  }

  .masthead { padding: 0.6rem 0 0.6rem 0.75rem }
  .masthead h1 { font-size: 1.35rem }
  .masthead p { margin: 0; font-size: 0.85rem }
  .to-puzzles { margin-block: 0 }
  .stage .bubble { font-size: 0.9rem }
  main .summary { display: grid }
  main .advice { display: grid; place-items: center; min-height: 2.9rem; padding-top: 0.4rem; font-size: 0.92rem; line-height: 1.25 }
  aside { padding: 0 0.75rem; overflow: visible }
  aside footer { position: static }

  /* The first three buttons share a row evenly. The other four share the next by the lengths of
     their labels, and leave the rest of it for the gaps. */
  .controls { display: flex; flex-wrap: wrap }
  .controls button { flex: 1 1 var(--share, 30%); gap: 0.35rem; padding-inline: 0.2rem; font-size: 0.8rem }
  .controls button:nth-child(4) { --share: 29% } /* Ends together */
  .controls button:nth-child(5) { --share: 27% } /* Chase a kink */
  .controls button:nth-child(6) { --share: 22.5% } /* Let it hang */
  .controls button:nth-child(7) { --share: 14.5% } /* Undo */

  /* A puzzle needs more room than the advice, and takes it from the subtitle and the stage. */
  main.puzzling { grid-template-rows: auto max(min(60svh, 100svh - 19.25rem), 10rem) }
  .puzzling .masthead p { display: none }
  .puzzling .controls { padding-top: 0.4rem }

  /* A phone, either way up, has no room for an icon beside its label. */
  @media (width < 30em), (height <= 35em) {
    .controls button { flex-direction: column; gap: 0.1rem }
  }

  /* Sideways. The summary goes by the title, and a puzzle goes beside the stage. */
  @media (width >= 30em) and (height <= 35em) {
    main {
      grid-template:
        "masthead summary summary"
        "stage stage stage" max(100svh - 10.5rem, 8rem)
        "advice advice puzzles"
        "controls controls controls"
        "side side side"
        / auto minmax(0, 1fr) auto;
    }

    main.puzzling {
      grid-template:
        "masthead summary summary"
        "stage stage advice" minmax(calc(100svh - 7.25rem), auto)
        "controls controls controls"
        "side side side"
        / auto minmax(0, 1fr) 13.5rem;
    }

    .masthead { padding-right: 0.75rem }
    .masthead p { display: none }
    .to-puzzles { margin-top: 0.4rem }
    .controls { display: grid; padding-block: 0.4rem }
    main .brief { align-content: space-between; margin: 0 0.4rem }
    .brief .words { grid-template-columns: 1fr; gap: 0.15rem }
    .brief .goal { order: 0 }
    .brief .actions { display: grid; grid-template-columns: auto auto }
  }

  /* A narrow phone has smaller margins and labels. */
  @media (width <= 25em) {
    .to-puzzles { margin-right: 0.5rem; padding-inline: 0.5rem; font-size: 0.8rem }
    .to-puzzles svg { display: none }
    .controls { gap: 0.35rem; padding-inline: 0.5rem }
    .controls button { font-size: 0.75rem }
    main .brief { margin-inline: 0.5rem; padding-inline: 0.35rem }
    .brief .actions > button { padding-inline: 0.2rem; font-size: 0.75rem }
  }

  /* Large text leaves a phone with less room than the narrowest has otherwise, so rows wrap. */
  @media (320px <= width < 20em) {
    .controls button { flex-basis: 30% }
    aside footer { flex-wrap: wrap }
    main .ledger { padding-inline: 0.5rem }
    .ledger h2, main .summary dt { white-space: normal }
    main .summary { align-items: end }
    .brief .words { grid-template-columns: 1fr }
    .brief .actions { display: grid; grid-template-columns: auto auto }
    .stage .result { flex-direction: column }
    .stage .result p { padding-block: 0.25rem 0 }
    .stage .result button { margin-left: 0.25rem }
  }
}

@import "stet/look";
@palette { color: #4fd6a0; gray: cool }

/* The colors that several rules share, each with its see-through forms. */
:root {
  --night: #070815;
  --shade: #07081590;
  --deep-shade: #070815b0;
  --deepest-shade: #070815c0;

  --heading: #eafff4;
  --words: #dbe4ff;
  --dim-words: #b4c0e0;

  --edge: #8fa4e0;
  --dim-edge: #8fa4e070;
  --faint-edge: #8fa4e040;

  --cream: #fff4d6;
  --faint-cream: #fff4d618;
  --gold: #ffd58a;
  --dim-gold: #ffd58a80;
  --pale-gold: #ffe2a8;
  --amber: #ffb347;

  --aurora-red: #ff4d6d;
  --faint-aurora-red: #ff4d6d60;
  --aurora-green: #4df0a0;
}

html, body { margin: 0; height: 100%; overflow: hidden; background: var(--night); }
canvas { position: fixed; inset: 0; width: 100%; height: 100%; touch-action: none; cursor: grab; }
canvas:active { cursor: grabbing; }

/* The words lie over the picture, and a drag goes through them. */
main { --card-width: clamp(11.5rem, 21vw, 16rem); }
main > header, main > footer, .invitation, .hatched, .wish-card {
  position: fixed;
  padding: 1rem 1.25rem;
  color: var(--dim-words);
  font-size: 0.85rem;
  line-height: 1.4;
  text-shadow: 0 0 4px var(--night), 0 0 10px var(--night);
  pointer-events: none;
  user-select: none;
}
main > header { inset: 0 auto auto 0; }
main > footer {
  inset: auto 0 0;
  display: flex;
  flex-wrap: wrap;
  align-items: end;
  justify-content: space-between;
  gap: 0.75rem;
}
h1, .herd, .wish-card h2 { margin: 0 0 0.3rem; color: var(--heading); font: italic 1.3rem/1.2 Georgia, serif; }
.herd { width: fit-content; font-size: 1.1rem; }
main > header, .ledger { border-radius: 2rem; background: var(--shade); box-shadow: 0 0 2rem 1.5rem var(--shade); }

/* They lie in the air over the forest, and never show together. */
.invitation, .hatched {
  inset: max(6.5rem, 50% - min(33vh, 35vw)) 0 auto;
  width: fit-content;
  margin: 0 auto;
  padding: 0.25em 0.8em;
  border-radius: 2rem;
  color: var(--cream);
  background: var(--deep-shade);
  box-shadow: 0 0 1rem 0.25rem var(--deep-shade);
  font: italic clamp(1.35rem, 4.2vmin, 2.5rem)/1.2 Georgia, serif;
  text-align: center;
}

.wish-card {
  inset: 1rem 1rem auto auto;
  display: grid;
  gap: 0.5em;
  box-sizing: border-box;
  width: var(--card-width);
  padding: 0.75em 0.9em;
  border: 1px solid var(--faint-edge);
  border-radius: 1rem;
  color: var(--words);
  background: #0a0e26e0;
  line-height: 1.25;
  text-shadow: none;
}
.wish-card h2 { display: flex; align-items: baseline; justify-content: space-between; margin: 0; font-size: 1.35em; }
.wish-card p { margin: 0; }
.wish-card small { color: var(--dim-words); font: 0.75rem/1.25 var(--font-sans); }
.look-dark { --look: #c5cff0; }
.look-red { --look: #ff8095; }
.look-green { --look: var(--aurora-green); }

.wish { display: contents; }
.wish svg { width: 100%; height: auto; max-height: 2.75rem; }
.wish b { color: var(--cream); }
.wish .air { fill: var(--night); stroke: var(--edge); stroke-width: 0.6; }
.wish .light { fill: none; stroke: var(--look); stroke-width: 2.4; stroke-linecap: round; }
.wish .look-red .light { stroke: var(--aurora-red); stroke-width: 4; }
.wish .ground { fill: var(--edge); }

/* A tap that falls between the buttons doesn't go through to the field. */
.chooser {
  display: grid;
  grid-template-columns: auto minmax(2rem, 1fr) auto;
  align-items: center;
  gap: 0.25em;
  pointer-events: auto;
  touch-action: manipulation;
}
.chooser button {
  display: block;
  width: 3.7rem;
  height: 2.75rem;
  padding: 0;
  border: 1px solid var(--gold);
  border-radius: 0.75rem;
  color: var(--pale-gold);
  background: #3a2c18;
  font-size: 0.8rem;
  line-height: 1.2;
}
.chooser button:hover { background: #57411f; }
.chooser small { display: block; color: inherit; }
.chooser kbd { display: none; padding: 0 0.25em; color: inherit; background: none; border-color: var(--dim-gold); }
@media (orientation: landscape) and (min-width: 72rem) {
  .chooser button { width: 4.7rem; }
  .chooser kbd { display: inline; }
}

/* A half that's as wished has a tick and a solid edge, and any other a cross and a dashed one. */
.halves { display: grid; grid-template-columns: 1fr 1fr; gap: 0.4em; }
.halves p { padding: 0.1em 0.5em; border: 1px dashed var(--dim-edge); border-radius: 0.5em; }
.halves .granted { border: 1px solid var(--cream); background: var(--faint-cream); }
.halves small { display: block; white-space: nowrap; }
.halves b { color: var(--look); }
.halves svg { float: right; width: 1.2em; height: 1.2em; }

.warmth { display: flex; align-items: center; gap: 0.6em; font: inherit; font-variant-numeric: tabular-nums; }
.warmth span { flex: none; min-width: 7.6em; }
.warmth progress { flex: 1; width: 0; height: 0.6em; border-radius: 1em; background: var(--faint-edge); }
.warmth progress::-webkit-progress-bar { height: 100%; }
.warmth progress::-webkit-progress-value { height: 100%; background: var(--amber); transition: none; }
.warmth progress::-moz-progress-bar { background: var(--amber); }
.hint { min-height: 2.5em; color: var(--dim-words); }

/* Their dark edge keeps them in sight against the aurora. */
.marks {
  position: fixed;
  inset: 0;
  width: 100%;
  height: 100%;
  fill: none;
  stroke: var(--cream);
  stroke-width: 2.5;
  stroke-linecap: round;
  stroke-linejoin: round;
  pointer-events: none;
}
.marks > * { filter: drop-shadow(0 0 1px var(--night)) drop-shadow(0 0 2px var(--night)); }
.marks .dot { fill: var(--cream); }
.marks .ring { fill: var(--faint-aurora-red); }

/* The news lies where the wish's buttons do, so a double click on Another night can't hit one. */
.dawn { display: flex; align-items: center; min-height: 2.75rem; color: var(--pale-gold); font: italic 1.35em/1.2 Georgia, serif; }
.again {
  min-height: 2.75rem;
  padding-inline: 0.6em;
  border: 0;
  border-radius: 2rem;
  color: #2a1500;
  background: var(--gold);
  font-size: 1.05em;
  pointer-events: auto;
}
.again:hover { background: #ffe6b8; }
.again kbd { color: inherit; background: none; border-color: #2a150060; }

.ledger ul {
  display: flex;
  flex-wrap: wrap;
  gap: 0 0.9rem;
  margin: 0;
  padding: 0;
  list-style: none;
  font-variant-numeric: tabular-nums;
}
.ledger li { margin: 0; }
.ledger li::before {
  content: "";
  display: inline-block;
  width: 0.55em;
  height: 0.55em;
  margin-right: 0.4em;
  border-radius: 50%;
  background: var(--dot);
  box-shadow: 0 0 6px var(--dot);
}
.carried { --dot: #8fc8ff; }
.red { --dot: var(--aurora-red); }
.green { --dot: var(--aurora-green); }
.violet { --dot: #c084ff; }

.controls { display: flex; flex-wrap: wrap; gap: 0.4rem; }
.controls button {
  height: auto;
  min-height: 2.75rem;
  min-width: 2.75rem;
  padding-block: 0;
  border: 1px solid var(--faint-edge);
  border-radius: 2rem;
  color: var(--words);
  background: #0d1230d0;
  line-height: 1.15;
  pointer-events: auto;
}
.controls button:hover { background: #1d2758e0; }

/* A switch that's on is filled with light, which the focus ring can't be taken for. */
.controls button[aria-pressed="true"] { color: #06180f; background: #a8ffd4; }
.controls button:focus-visible { outline: 2px dashed var(--dim-words); outline-offset: 1px; }
.controls small { display: block; color: inherit; font-size: 0.75rem; font-weight: 700; }

.shield { position: fixed; width: 5rem; height: 5rem; margin: -2.5rem; border-radius: 50%; touch-action: none; user-select: none; }
.shield.over_buttons { z-index: 1; }

/* A tooltip has a place of its own wherever it would cover something beside its button. */
.tip { pointer-events: none; }

dialog h2:focus { outline: none; }

.no-gpu { position: fixed; inset: 45% 0 auto; text-align: center; color: var(--heading); }

@media (max-width: 40rem), (orientation: portrait) and (max-width: 56rem) {
  main > footer { padding: 0.75rem; font-size: 0.75rem; }
  .controls button:not(.icon) { padding-inline: 0.7rem; font-size: 0.8rem; }
  .controls button:not(.icon) svg { display: none; }
}

/* An upright window has a wide, low card, beside the title or else below it. */
@media (orientation: portrait) {
  .wish-card { grid-template-columns: 1fr 11.5em; gap: 0.4em 0.8em; width: 23rem; font-size: 0.78rem; }
  .wish-card h2 { justify-content: start; gap: 0.6em; }
  .warmth { grid-area: 1 / 2; }
  .halves { grid-area: 2 / 2; align-items: center; }
  .wish p, .hint { grid-column: 1 / -1; }
  .again { grid-area: 1 / 2 / 3; align-self: center; }
  .invitation, .hatched { top: max(9rem, 50% - 35vw); }
}
@media (orientation: portrait) and (max-width: 47rem) {
  .tip { inset: auto 0.75rem 8.25rem auto !important; }
}
@media (orientation: portrait) and (max-width: 40rem) {
  main > header { padding: 0.75rem 0.75rem 0; }
  main > header br { display: none; }
  .wish-card { inset: 4.25rem 0.5rem auto; width: auto; padding-block: 0.5em; }
  .invitation, .hatched { top: max(12.25rem, 50% - 35vw); }
}

/* With the browser's bars showing, the Forest view fills most of an upright phone. Everything closes
   up above it and below it, and casts no shade on it. */
@media (orientation: portrait) and (max-width: 40rem) and (min-aspect-ratio: 10/19) {
  main > header {
    display: flex;
    align-items: center;
    justify-content: space-between;
    right: 0;
    padding: 0.15rem 0.5rem 0;
    font-size: 0.75rem;
    line-height: 1.2;
    text-align: right;
  }
  main > header br { display: inline; }
  main > header p { margin: 0; }
  h1, .herd { margin: 0; font-size: 1rem; }
  main > header, .ledger, .invitation, .hatched { box-shadow: none; }
  .wish-card { inset: 2.1rem 0.3rem auto; row-gap: 0.2em; padding: 0.3em 0.6em; font-size: 0.75rem; }
  .invitation, .hatched { top: max(10.25rem, 50% - 40vw); padding-block: 0; font-size: 1.15rem; }
  main > footer { gap: 0.25rem; padding: 0.3rem; }
  .ledger { border-radius: 0.5rem; background: var(--deepest-shade); }
  /* Counts of six digits still fit on one line. */
  .ledger ul { column-gap: 0.35rem; }
  .ledger li::before { margin-right: 0.25em; }
  .tip { inset: auto 0.5rem 4.45rem auto !important; font-size: 0.75rem !important; }
  .tip, .tip > * { padding-block: 0 !important; }
}
@media (orientation: portrait) and (width < 22.5rem) {
  .chooser { grid-column: 1 / -1; }
  .halves { grid-area: 4 / 2; }
  .hint { grid-column: 1; }
  .controls button:not(.icon) { padding-inline: 0.4rem; }
  .invitation, .hatched { top: 15.25rem; }
}

@media (orientation: landscape) {
  .invitation, .hatched { max-width: calc(100vw - 2 * var(--card-width) - 2.5rem); }
}

/* The forest reaches the foot of a window that's wider than it's tall. If that leaves no room for a
   row on each side, the ledger and the buttons stack up in the corners. */
@media (orientation: landscape) and (width < 80rem) {
  main > footer { padding: 0.75rem; }
  .ledger { max-width: 11rem; box-shadow: 0 0 1rem 0.75rem var(--shade); }
  .ledger ul { flex-direction: column; }
  .herd { font-size: 1rem; }
  .controls { display: grid; grid-template-columns: auto auto; }
  .controls .icon { grid-column: 2; justify-self: end; }
  .tip { inset: auto 0.75rem 10.25rem auto !important; }
}

/* A phone held sideways has the title, the invitation and the card along its top, and any tooltip
   under the title. The buttons take only two rows, to leave room for the card. */
@media (orientation: landscape) and (max-height: 32rem) {
  main { --card-width: 12rem; }
  main > header { width: 11.75rem; padding: 0.75rem 0 0 0.75rem; }
  .invitation, .hatched { inset: 0.75rem 12.25rem auto; padding-inline: 0; }
  .wish-card { inset: 0.5rem 0.5rem auto auto; gap: 0.3em; padding: 0.5em 0.7em; font-size: 0.75rem; }
  .controls { display: flex; justify-content: end; gap: 0.3rem; width: 10.5rem; }
  .controls button:not(.icon) { flex: auto; padding-inline: 0.4rem; }
  .controls button:not([aria-pressed], .icon) { min-width: 40%; }
  .controls button:not(.icon) svg { display: none; }
  .tip { inset: 8rem auto auto 0.75rem !important; max-width: 10.5rem !important; }
}

/* With the browser's bars showing, the card needs its whole side, so the buttons go under the ledger. */
@media (orientation: landscape) and (max-height: 21.5rem) {
  main > header { padding: 0.5rem 0 0 0.5rem; }
  h1 { margin: 0; font-size: 1.1rem; }
  main > footer { flex-direction: column; align-items: start; gap: 0.3rem; padding: 0.5rem; font-size: 0.75rem; }
  .ledger { max-width: 12rem; }
  .ledger ul { flex-direction: row; column-gap: 0.5rem; }
  .tip { inset: auto 0.5rem 0.5rem auto !important; max-width: 14rem !important; }
}

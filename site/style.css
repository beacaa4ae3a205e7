@import "stet/look";
@palette { color: #4fd6a0; gray: cool }

/* The colors that several rules share, each with its see-through forms. */
:root {
  --night: #070815;
  --shade: #07081590;
  --deep-shade: #070815b0;
  --deepest-shade: #070815c0;

  --heading: #eafff4;
  --words: #dbe4ff;
  --dim-words: #b4c0e0;

  --edge: #8fa4e0;
  --dim-edge: #8fa4e070;
  --faint-edge: #8fa4e040;

  --cream: #fff4d6;
  --faint-cream: #fff4d618;
  --gold: #ffd58a;
  --dim-gold: #ffd58a80;
  --pale-gold: #ffe2a8;
  --amber: #ffb347;

  --aurora-red: #ff4d6d;
  --faint-aurora-red: #ff4d6d60;
  --aurora-green: #4df0a0;
}

html, body { margin: 0; height: 100%; overflow: hidden; background: var(--night); }
canvas { position: fixed; inset: 0; width: 100%; height: 100%; touch-action: none; cursor: grab; }
canvas:active { cursor: grabbing; }

/* The rules from here to "Other windows" lay out a large window that's wider than it's tall. Other
   windows change these sizes, and whatever is placed by them follows. */
main {
  --card-width: clamp(11.5rem, 21vw, 16rem);
  /* The invitation aims for the air over the forest, but stays below the words at the top. Here
     those are the title's, since the card is off to the side. */
  --invitation-aim: calc(50% - min(33vh, 35vw));
  --invitation-min-top: 6.5rem;
}

/* The words lie over the picture, and a drag goes through them. */
main > header, main > footer, .invitation, .hatched, .wish-card {
  position: fixed;
  padding: 1rem 1.25rem;
  color: var(--dim-words);
  font-size: 0.85rem;
  line-height: 1.4;
  text-shadow: 0 0 4px var(--night), 0 0 10px var(--night);
  pointer-events: none;
  user-select: none;
}
main > header { inset: 0 auto auto 0; }
main > footer {
  inset: auto 0 0;
  display: flex;
  flex-wrap: wrap;
  align-items: end;
  justify-content: space-between;
  gap: 0.75rem;
}
h1, .herd, .wish-card h2 { margin: 0 0 0.3rem; color: var(--heading); font: italic 1.3rem/1.2 Georgia, serif; }
.herd { width: fit-content; font-size: 1.1rem; }
main > header, .ledger { border-radius: 2rem; background: var(--shade); box-shadow: 0 0 2rem 1.5rem var(--shade); }

/* They lie in the air over the forest, and never show together. */
.invitation, .hatched {
  inset: max(var(--invitation-min-top), var(--invitation-aim)) 0 auto;
  width: fit-content;
  margin: 0 auto;
  padding: 0.25em 0.8em;
  border-radius: 2rem;
  color: var(--cream);
  background: var(--deep-shade);
  box-shadow: 0 0 1rem 0.25rem var(--deep-shade);
  font: italic clamp(1.35rem, 4.2vmin, 2.5rem)/1.2 Georgia, serif;
  text-align: center;
}

.wish-card {
  inset: 1rem 1rem auto auto;
  display: grid;
  gap: 0.5em;
  box-sizing: border-box;
  width: var(--card-width);
  padding: 0.75em 0.9em;
  border: 1px solid var(--faint-edge);
  border-radius: 1rem;
  color: var(--words);
  background: #0a0e26e0;
  line-height: 1.25;
  text-shadow: none;
}
.wish-card h2 { display: flex; align-items: baseline; justify-content: space-between; margin: 0; font-size: 1.35em; }
.wish-card p { margin: 0; }
.wish-card small { color: var(--dim-words); font: 0.75rem/1.25 var(--font-sans); }
.look-dark { --look: #c5cff0; }
.look-red { --look: #ff8095; }
.look-green { --look: var(--aurora-green); }

.wish { display: contents; }
.wish svg { width: 100%; height: auto; max-height: 2.75rem; }
.wish b { color: var(--cream); }
.wish .air { fill: var(--night); stroke: var(--edge); stroke-width: 0.6; }
.wish .light { fill: none; stroke: var(--look); stroke-width: 2.4; stroke-linecap: round; }
.wish .look-red .light { stroke: var(--aurora-red); stroke-width: 4; }
.wish .ground { fill: var(--edge); }

/* A tap that falls between the buttons doesn't go through to the field. */
.chooser {
  display: grid;
  grid-template-columns: auto minmax(2rem, 1fr) auto;
  align-items: center;
  gap: 0.25em;
  pointer-events: auto;
  touch-action: manipulation;
}
.chooser button {
  display: block;
  width: 3.7rem;
  height: 2.75rem;
  padding: 0;
  border: 1px solid var(--gold);
  border-radius: 0.75rem;
  color: var(--pale-gold);
  background: #3a2c18;
  font-size: 0.8rem;
  line-height: 1.2;
}
.chooser button:hover { background: #57411f; }
.chooser small { display: block; color: inherit; }
.chooser kbd { display: none; padding: 0 0.25em; color: inherit; background: none; border-color: var(--dim-gold); }

/* A half that's as wished has a tick and a solid edge, and any other a cross and a dashed one. */
.halves { display: grid; grid-template-columns: 1fr 1fr; gap: 0.4em; }
.halves p { padding: 0.1em 0.5em; border: 1px dashed var(--dim-edge); border-radius: 0.5em; }
.halves .granted { border: 1px solid var(--cream); background: var(--faint-cream); }
.halves small { display: block; white-space: nowrap; }
.halves b { color: var(--look); }
.halves svg { float: right; width: 1.2em; height: 1.2em; }

.warmth { display: flex; align-items: center; gap: 0.6em; font: inherit; font-variant-numeric: tabular-nums; }
.warmth span { flex: none; min-width: 7.6em; }
.warmth progress { flex: 1; width: 0; height: 0.6em; border-radius: 1em; background: var(--faint-edge); }
.warmth progress::-webkit-progress-bar { height: 100%; }
.warmth progress::-webkit-progress-value { height: 100%; background: var(--amber); transition: none; }
.warmth progress::-moz-progress-bar { background: var(--amber); }
.hint { min-height: 2.5em; color: var(--dim-words); }

/* Their dark edge keeps them in sight against the aurora. */
.marks {
  position: fixed;
  inset: 0;
  width: 100%;
  height: 100%;
  fill: none;
  stroke: var(--cream);
  stroke-width: 2.5;
  stroke-linecap: round;
  stroke-linejoin: round;
  pointer-events: none;
}
.marks > * { filter: drop-shadow(0 0 1px var(--night)) drop-shadow(0 0 2px var(--night)); }
.marks .dot { fill: var(--cream); }
.marks .ring { fill: var(--faint-aurora-red); }

/* The news lies where the wish's buttons do, so a double click on Another night can't hit one. */
.dawn { display: flex; align-items: center; min-height: 2.75rem; color: var(--pale-gold); font: italic 1.35em/1.2 Georgia, serif; }
.again {
  min-height: 2.75rem;
  padding-inline: 0.6em;
  border: 0;
  border-radius: 2rem;
  color: #2a1500;
  background: var(--gold);
  font-size: 1.05em;
  pointer-events: auto;
}
.again:hover { background: #ffe6b8; }
.again kbd { color: inherit; background: none; border-color: #2a150060; }

.ledger ul {
  display: flex;
  flex-wrap: wrap;
  gap: 0 0.9rem;
  margin: 0;
  padding: 0;
  list-style: none;
  font-variant-numeric: tabular-nums;
}
.ledger li { margin: 0; }
.ledger li::before {
  content: "";
  display: inline-block;
  width: 0.55em;
  height: 0.55em;
  margin-right: 0.4em;
  border-radius: 50%;
  background: var(--dot);
  box-shadow: 0 0 6px var(--dot);
}
.carried { --dot: #8fc8ff; }
.red { --dot: var(--aurora-red); }
.green { --dot: var(--aurora-green); }
.violet { --dot: #c084ff; }

.controls { display: flex; flex-wrap: wrap; gap: 0.4rem; }
.controls button {
  height: auto;
  min-height: 2.75rem;
  min-width: 2.75rem;
  padding-block: 0;
  border: 1px solid var(--faint-edge);
  border-radius: 2rem;
  color: var(--words);
  background: #0d1230d0;
  line-height: 1.15;
  pointer-events: auto;
}
.controls button:hover { background: #1d2758e0; }

/* A switch that's on is filled with light, which the focus ring can't be taken for. */
.controls button[aria-pressed="true"] { color: #06180f; background: #a8ffd4; }
.controls button:focus-visible { outline: 2px dashed var(--dim-words); outline-offset: 1px; }
.controls small { display: block; color: inherit; font-size: 0.75rem; font-weight: 700; }

.shield { position: fixed; width: 5rem; height: 5rem; margin: -2.5rem; border-radius: 50%; touch-action: none; user-select: none; }
.shield.over_buttons { z-index: 1; }

.tip { pointer-events: none; }

dialog h2:focus { outline: none; }

.no-gpu { position: fixed; inset: 45% 0 auto; text-align: center; color: var(--heading); }

/* Other windows

   A window gets every block below whose limits it meets, and a later block wins. A block that's
   inside another applies only where that one does. A rem is usually 16 pixels.

   Block               Limits                                 For example
   Narrow              40rem wide or less, or 56 if upright   640×360, 768×1024
   Upright             at least as tall as it's wide          768×1024
     Phone             40rem wide or less                     390×780
       With bars       at most 1.9 times as tall as wide      375×553
     Small phone       under 22.5rem wide                     320×568
   Sideways            wider than it's tall                   1366×768
     Wide card         72rem wide or more                     1200×750
     Stacked footer    under 80rem wide                       1200×750, 1024×768
     Phone             32rem tall or less                     780×360
       With bars       21.5rem tall or less                   780×280

   layout.tests checks that nothing covers anything else, in the windows that README.md lists. */

/* Narrow. The footer has too little room for the ledger and for buttons with icons. */
@media (max-width: 40rem), (orientation: portrait) and (max-width: 56rem) {
  main > footer { padding: 0.75rem; font-size: 0.75rem; }
  .controls button:not(.icon) { padding-inline: 0.7rem; font-size: 0.8rem; }
  .controls button:not(.icon) svg { display: none; }
}

/* Upright. A wide, low card lies beside the title, and the invitation goes below the card. */
@media (orientation: portrait) {
  main {
    --card-top: 1rem;
    /* This doesn't size the card. It's the height allowed for it, so change it if the card gains a
       row. Long words take more, which shows only where the invitation's aim is as high as this. */
    --card-allowance: 8rem;
    --invitation-min-top: calc(var(--card-top) + var(--card-allowance));
    --invitation-aim: calc(50% - 35vw);
    /* Above the ledger and the buttons, when each has a row. */
    --tip-place: auto 0.75rem 8.25rem auto;
  }
  .wish-card {
    top: var(--card-top);
    grid-template-columns: 1fr 11.5em;
    gap: 0.4em 0.8em;
    width: 23rem;
    font-size: 0.78rem;
  }
  .wish-card h2 { justify-content: start; gap: 0.6em; }
  .warmth { grid-area: 1 / 2; }
  .halves { grid-area: 2 / 2; align-items: center; }
  .wish p, .hint { grid-column: 1 / -1; }
  .again { grid-area: 1 / 2 / 3; align-self: center; }

  /* Phone. The title and the card take about 40rem side by side, so the card goes below it. */
  @media (max-width: 40rem) {
    main { --card-top: 4.25rem; }
    main > header { padding: 0.75rem 0.75rem 0; }
    main > header br { display: none; }
    .wish-card { inset-inline: 0.5rem; width: auto; padding-block: 0.5em; }

    /* With bars. A whole phone is twice as tall as it's wide. Once the browser's bars have cut that
       to 1.9 times, the Forest view fills most of it. Everything closes up above it and below it,
       and casts no shade on it. */
    @media (min-aspect-ratio: 10/19) {
      main {
        --card-top: 2.1rem;
        --card-allowance: 8.15rem;
        --invitation-aim: calc(50% - 40vw);
        /* Beside the count of dinosaurs. */
        --tip-place: auto 0.5rem 4.45rem auto;
      }
      main > header {
        display: flex;
        align-items: center;
        justify-content: space-between;
        right: 0;
        padding: 0.15rem 0.5rem 0;
        font-size: 0.75rem;
        line-height: 1.2;
        text-align: right;
      }
      main > header br { display: inline; }
      main > header p { margin: 0; }
      h1, .herd { margin: 0; font-size: 1rem; }
      main > header, .ledger, .invitation, .hatched { box-shadow: none; }
      .wish-card { inset-inline: 0.3rem; row-gap: 0.2em; padding: 0.3em 0.6em; font-size: 0.75rem; }
      .invitation, .hatched { padding-block: 0; font-size: 1.15rem; }
      main > footer { gap: 0.25rem; padding: 0.3rem; }
      .ledger { border-radius: 0.5rem; background: var(--deepest-shade); }
      /* Counts of six digits still fit on one line. */
      .ledger ul { column-gap: 0.35rem; }
      .ledger li::before { margin-right: 0.25em; }
      .tip { font-size: 0.75rem; }
      .tip, .tip > * { padding-block: 0; }
    }
  }

  /* Small phone. Under 360 pixels the wish's buttons don't fit beside the two halves, so they take
     a row of their own. The invitation has one place, which allows for that taller card. */
  @media (width < 22.5rem) {
    main { --invitation-min-top: 15.25rem; --invitation-aim: 0px; }
    .chooser { grid-column: 1 / -1; }
    .halves { grid-area: 4 / 2; }
    .hint { grid-column: 1; }
    .controls button:not(.icon) { padding-inline: 0.4rem; }
  }
}

/* Sideways. The invitation keeps out of the card's column, and as far from the other edge. */
@media (orientation: landscape) {
  .invitation, .hatched { max-width: calc(100vw - 2 * var(--card-width) - 2.5rem); }

  /* Wide card. From 72rem the card is 15rem wide, and its buttons have room to show their keys. */
  @media (min-width: 72rem) {
    .chooser button { width: 4.7rem; }
    .chooser kbd { display: inline; }
  }

  /* Stacked footer. The forest reaches the foot of the window. Under 80rem that leaves no room for
     a row on each side, so the ledger and the buttons stack up in the corners. */
  @media (width < 80rem) {
    /* Above the three rows of buttons. */
    main { --tip-place: auto 0.75rem 10.25rem auto; }
    main > footer { padding: 0.75rem; }
    .ledger { max-width: 11rem; box-shadow: 0 0 1rem 0.75rem var(--shade); }
    .ledger ul { flex-direction: column; }
    .herd { font-size: 1rem; }
    .controls { display: grid; grid-template-columns: auto auto; }
    .controls .icon { grid-column: 2; justify-self: end; }
  }

  /* Phone. The full card, a tooltip and three rows of buttons take some 30rem, so from 32 down the
     card shrinks and the buttons take two rows. The invitation goes up beside the title. */
  @media (max-height: 32rem) {
    main {
      --card-width: 12rem;
      --invitation-min-top: 0.75rem;
      --invitation-aim: 0px;
      /* Under the title. */
      --tip-place: 8rem auto auto 0.75rem;
      --tip-width: 10.5rem;
    }
    main > header { width: 11.75rem; padding: 0.75rem 0 0 0.75rem; }
    .invitation, .hatched { inset-inline: 12.25rem; padding-inline: 0; }
    .wish-card { inset: 0.5rem 0.5rem auto auto; gap: 0.3em; padding: 0.5em 0.7em; font-size: 0.75rem; }
    .controls { display: flex; justify-content: end; gap: 0.3rem; width: 10.5rem; }
    .controls button:not(.icon) { flex: auto; padding-inline: 0.4rem; }
    .controls button:not([aria-pressed], .icon) { min-width: 40%; }
    .controls button:not(.icon) svg { display: none; }
    /* It's important for the same reason as in "Tooltips", below. */
    .tip { max-width: var(--tip-width) !important; }

    /* With bars. That card and two rows of buttons need about 21.5rem. With less, the card takes
       its whole side, and the buttons go under the ledger. */
    @media (max-height: 21.5rem) {
      /* Under the card. */
      main { --tip-place: auto 0.5rem 0.5rem auto; --tip-width: 14rem; }
      main > header { padding: 0.5rem 0 0 0.5rem; }
      h1 { margin: 0; font-size: 1.1rem; }
      main > footer { flex-direction: column; align-items: start; gap: 0.3rem; padding: 0.5rem; font-size: 0.75rem; }
      .ledger { max-width: 12rem; }
      .ledger ul { flex-direction: row; column-gap: 0.5rem; }
    }
  }
}

/* Tooltips

   Beside its button, a tooltip would cover another button or the ledger: in a stacked footer, on a
   sideways phone, and in an upright window that's narrower than a tablet's 48rem. There it goes to
   the window's --tip-place. Stet's widget places and sizes it by inline styles, which only
   !important overrides. */
@media
  (orientation: landscape) and (width < 80rem),
  (orientation: landscape) and (max-height: 32rem),
  (orientation: portrait) and (max-width: 47rem) {
  .tip { inset: var(--tip-place) !important; }
}

@import "stet/look";
@palette { color: #4fd6a0; gray: cool }

html, body { margin: 0; height: 100%; overflow: hidden; background: #070815; }
canvas { position: fixed; inset: 0; width: 100%; height: 100%; touch-action: none; cursor: grab; }
canvas:active { cursor: grabbing; }

/* The words lie over the picture, and a drag goes through them. */
main > header, main > footer, .invitation {
  position: fixed;
  padding: 1rem 1.25rem;
  color: #b4c0e0;
  font-size: 0.85rem;
  line-height: 1.4;
  text-shadow: 0 0 4px #070815, 0 0 10px #070815;
  pointer-events: none;
  user-select: none;
}
main > header { inset: 0 auto auto 0; }
main > footer {
  inset: auto 0 0;
  display: flex;
  flex-wrap: wrap;
  align-items: end;
  justify-content: space-between;
  gap: 0.75rem;
}
h1, .herd { margin: 0 0 0.3rem; color: #eafff4; font: italic 1.3rem/1.2 Georgia, serif; }
.herd { font-size: 1.1rem; }
main > header, .ledger { border-radius: 2rem; background: #07081590; box-shadow: 0 0 2rem 1.5rem #07081590; }

/* It lies in the empty air, where the aurora will be. */
.invitation {
  inset: max(6.5rem, 50% - min(33vh, 35vw)) 0 auto;
  width: fit-content;
  margin: 0 auto;
  padding: 0.25em 0.8em;
  border-radius: 2rem;
  color: #fff4d6;
  background: #070815b0;
  box-shadow: 0 0 1rem 0.25rem #070815b0;
  font: italic clamp(1.35rem, 4.2vmin, 2.5rem)/1.2 Georgia, serif;
  text-align: center;
}

.ledger ul {
  display: flex;
  flex-wrap: wrap;
  gap: 0 0.9rem;
  margin: 0;
  padding: 0;
  list-style: none;
  font-variant-numeric: tabular-nums;
}
.ledger li { margin: 0; }
.ledger li::before {
  content: "";
  display: inline-block;
  width: 0.55em;
  height: 0.55em;
  margin-right: 0.4em;
  border-radius: 50%;
  background: var(--dot);
  box-shadow: 0 0 6px var(--dot);
}
.carried { --dot: #8fc8ff; }
.red { --dot: #ff4d6d; }
.green { --dot: #4df0a0; }
.violet { --dot: #c084ff; }

.controls { display: flex; flex-wrap: wrap; gap: 0.4rem; }
.controls button {
  height: auto;
  min-height: 2.75rem;
  min-width: 2.75rem;
  padding-block: 0;
  border: 1px solid #8fa4e040;
  border-radius: 2rem;
  color: #dbe4ff;
  background: #0d1230d0;
  line-height: 1.15;
  pointer-events: auto;
}
.controls button:hover { background: #1d2758e0; }

/* A switch that's on is filled with light, which the focus ring can't be taken for. */
.controls button[aria-pressed="true"] { color: #06180f; background: #a8ffd4; }
.controls button:focus-visible { outline: 2px dashed #b4c0e0; outline-offset: 1px; }
.controls small { display: block; color: inherit; font-size: 0.75rem; font-weight: 700; }

dialog h2:focus { outline: none; }

.no-gpu { position: fixed; inset: 45% 0 auto; text-align: center; color: #eafff4; }

@media (max-width: 40rem), (orientation: portrait) and (max-width: 56rem) {
  main > footer { padding: 0.75rem; font-size: 0.75rem; }
  .controls button:not(.icon) { padding-inline: 0.7rem; font-size: 0.8rem; }
  .controls button:not(.icon) svg { display: none; }
}

/* The forest reaches the foot of a window that's wider than it's tall. If that leaves no room for a
   row on each side, the ledger and the buttons stack up in the corners. */
@media (orientation: landscape) and (width < 80rem) {
  main > footer { padding: 0.75rem; }
  .ledger { max-width: 11rem; box-shadow: 0 0 1rem 0.75rem #07081590; }
  .ledger ul { flex-direction: column; }
  .herd { font-size: 1rem; }
  .controls { display: grid; grid-template-columns: auto auto; }
  .controls .icon { grid-column: 2; justify-self: end; }
}

/* A phone held sideways has the title, the invitation and any tooltip along its top. */
@media (orientation: landscape) and (max-height: 32rem) {
  main > header { width: 11.75rem; padding: 0.75rem 0 0 0.75rem; }
  .invitation { inset: 0.75rem 12rem auto; padding-inline: 0; }
  .controls button:not(.icon) svg { display: none; }
  .tip { inset: 0.75rem 0.75rem auto auto !important; max-width: 10.5rem !important; }
}

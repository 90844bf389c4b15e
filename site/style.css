@import "stet/look";

@palette { color: #e8a2b4; gray: cool }

:root { --font-heading: "Iowan Old Style", "Palatino Linotype", Palatino, Georgia, serif; }

html, body { height: 100%; margin: 0; overflow: hidden; background: #14242b; }

main { position: fixed; inset: 0; display: grid; grid-template: minmax(0, 1fr) auto / minmax(0, 1fr); background: #14242b; }

.picture { grid-area: 1 / 1; position: relative; overflow: hidden; }
.ring { position: absolute; width: 1.1rem; height: 1.1rem; translate: -50% -50%; border: 2px solid #fff; border-radius: 50%; box-shadow: 0 0 0 1.5px #0b1a20, inset 0 0 0 1.5px #0b1a20; pointer-events: none; }

.picture canvas { position: absolute; width: 100%; height: 100%; outline-offset: -2px; touch-action: none; cursor: crosshair; }
.picture canvas.holding-paper { cursor: grab; }
.picture canvas.holding-paper:active { cursor: grabbing; }

main > .alert { position: fixed; top: 45%; left: 50%; translate: -50%; }
.toasts { --toasts-inset: 0.5rem 0.5rem auto auto; }

/* The heading lies over the far corner of the table, and lets the pointer through. Its backing is dark enough for white to pass behind it. */
.heading { grid-area: 1 / 1; place-self: start; z-index: 1; max-width: 50vw; margin: 0.8vw; padding: 0.8vw 1.2vw; border-radius: 0.6rem; background: #14242bdd; color: #fbf3e6; pointer-events: none; }
.heading h1 { margin: 0; font-size: clamp(1.2rem, 2.5vw, 2.6rem); font-weight: 500; font-style: italic; }
.heading p { margin: 0.2em 0 0.7em; font-size: clamp(0.8rem, 1.1vw, 1.1rem); }
.heading .muted, .ledger dt { color: #b9cfd6; }

.ledger { display: flex; margin: 0; font-size: clamp(0.65rem, 0.9vw, 0.9rem); }
.ledger div { width: 7.8em; }
.ledger dt { font-size: 0.9em; font-weight: 400; white-space: nowrap; }
.ledger dd { margin: 0; font-variant-numeric: tabular-nums; }

.controls { display: flex; flex-wrap: wrap; align-items: center; justify-content: center; gap: 0.3rem 1.8rem; padding: 0.5rem; border-top: 1px solid #ffffff1c; }
.group { display: flex; flex-wrap: wrap; align-items: center; justify-content: center; gap: 0.15rem; }
.tall { flex-direction: column; gap: 0.25rem; min-width: 3.9rem; height: 3.5rem; padding: 0 0.5rem; font-size: 0.75rem; white-space: nowrap; }
.tall[aria-pressed="true"] { background: #ffffff21; box-shadow: inset 0 0 0 1px #ffffff55; }
.tall svg, .tall .swatch { width: 1.3rem; height: 1.3rem; }
label.tall { display: flex; align-items: center; justify-content: center; font-weight: 500; cursor: pointer; }
label.tall input { margin: 0.15rem 0; }
.baker { width: 10.5rem; }

.swatch { display: block; border-radius: 50%; box-shadow: 0 0 0 1px #ffffff50; }
.swatch.sugar { background: #f8f5f0; }
.swatch.raspberry { background: #ec4f7c; }
.swatch.cocoa { background: #86502f; }
.swatch.matcha { background: #93b548; }

/* Turn has 361 stops, so it takes whatever room is spare. */
.sliders { display: flex; flex: auto; align-items: start; gap: 1.2rem; max-width: 34rem; font-size: 0.75rem; }
.sliders label { width: 8rem; gap: 0.1rem; font-size: inherit; white-space: nowrap; }
.sliders .turn { flex: auto; width: 6.5rem; }
.sliders input { width: 100%; height: 1.2rem; min-height: 0; margin: 0; }
.sliders b { font-variant-numeric: tabular-nums; }

.gauge { position: relative; height: 3px; margin: 0.3rem 0.5rem; background: #ffffff26; }
.gauge .needle { position: absolute; height: 100%; background: #ffd9a0; }
.gauge .swatch { position: absolute; top: 50%; width: 7px; height: 7px; translate: -50% -50%; transition: scale 0.15s; }
.gauge .sliding { scale: 1.6; }

/* A sheet's holes show chocolate. */
.sheet { flex: none; background: radial-gradient(closest-side, #3a2118 92%, transparent 0); }

.drawer { width: 16rem; margin-top: 0.25rem; border-top: 1px solid #ffffff1c; }
.drawer small { display: block; padding: 0.4rem 0.5rem 0.2rem; white-space: normal; }
.kept { display: grid; grid-template-columns: minmax(0, 1fr) auto; }
/* A turned picture's corners would reach into the next row, and make the menu scroll. */
.kept > * { height: auto; padding-block: 0.15rem; overflow: clip; }
.kept span { white-space: normal; overflow-wrap: anywhere; }
.kept .sheet { width: 3rem; height: 3rem; }

dialog h2:focus { outline: none; }

.words { width: 38rem; }
.words form { display: grid; grid-template: auto 1fr auto auto / minmax(0, 1fr) 17rem; gap: 0.5rem 1.2rem; }
.words form > *, .words p { grid-column: 1; margin: 0; }
.words form > .sheet { grid-area: 1 / 2 / 4; width: 100%; }
.words form > footer { grid-column: 1 / -1; }
.words textarea { min-height: 5.9rem; font-size: 1.1rem; text-align: center; resize: none; }
.words .refusal { min-height: 3em; font-size: 0.85rem; overflow-wrap: anywhere; }

/* On a small laptop, the controls close up to stay in one row. */
@media (max-width: 105rem) {
  .controls { column-gap: 0.6rem; }
  .baker { width: 9.6rem; }
  .tall { min-width: 3.3rem; padding: 0 0.35rem; }
  .sliders { gap: 0.7rem; }
  .sliders label { width: 6.2rem; }
}

@media (max-width: 88rem) {
  .controls { column-gap: 0.4rem; }
  .baker { width: 8.6rem; padding: 0; font-size: 0.8rem; }
  .tall { min-width: 2.9rem; padding: 0 0.25rem; }
  .sliders { gap: 0.5rem; }
  .sliders label { width: 5.5rem; }
}

/* A tall window has no free corner, so the heading gets a row of its own. */
@media (orientation: portrait) {
  main { grid-template-rows: auto minmax(0, 1fr) auto; }
  .picture { grid-area: 2 / 1; }
  .heading { width: 100%; max-width: none; margin: 0; padding: 0.5rem 0.8rem; }
  .heading p { height: 1.5em; margin: 0 0 0.2em; overflow: hidden; }
  .ledger { justify-content: space-between; }
  .ledger div { width: auto; }
  .toasts { --toasts-inset: 5.8rem 0.5rem auto auto; }
}

@media (max-width: 40rem), (max-height: 32rem) {
  .heading .muted { display: none; }
  .controls { gap: 0 0.6rem; padding: 0.25rem; }
  .tall { min-width: 2.9rem; height: 2.8rem; gap: 0.1rem; padding: 0 0.1rem; font-size: 0.68rem; }
  .sliders { gap: 0.6rem; padding: 0 0.25rem; }
  .tools, .errands { order: -1; }
  .sliders label { width: 5.5rem; }
  .baker { width: 8.2rem; padding: 0; font-size: 0.8rem; }
}

@media (max-width: 40rem) {
  .tools, .errands { width: 100%; justify-content: space-evenly; }
  .words form { grid-template: none / minmax(0, 1fr); }
  .words form > .sheet { grid-area: auto; justify-self: center; width: 14rem; }
}

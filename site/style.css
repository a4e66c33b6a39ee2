@import "stet/look";

@palette { color: #a8402f; gray: warm }

:root {
  --paper: #f5eddc;
  --ink: #2a2622;
  --faded-ink: #665c4e;
  --rule: #cdbfa3;
  --font-heading: "Iowan Old Style", "Palatino Linotype", Palatino, Georgia, serif;
}

html, body { margin: 0; background: var(--paper) }

/* A paper pattern lies beside a painted table. */
main {
  --chart-height: calc(100dvh - 4rem);
  display: grid;
  grid-template: "header table" auto "controls table" minmax(0, 1fr) / 20rem minmax(0, 1fr);
  height: 100dvh;
  background: var(--paper);
  color: var(--ink);
}

main > header { grid-area: header; padding: 1.4rem 1.4rem 0.9rem }
h1 { margin: 0; font: 700 1.65rem/1.15 var(--font-heading); letter-spacing: -0.02em }
h1 span { display: block; color: var(--primary-text); font-style: italic; font-weight: 400 }
main > header p { margin: 0.4rem 0 0; color: var(--faded-ink); font-size: 0.85rem }

.papers { grid-area: controls; overflow-y: auto; font-size: 0.875rem }
.fixing { display: grid; grid-template-columns: minmax(0, 1fr); gap: 0.5rem; padding-bottom: 0.8rem }

.controls {
  grid-area: controls;
  display: flex;
  flex-direction: column;
  gap: 1rem;
  padding: 0.2rem 1.4rem 1.2rem;
}

.controls > section { padding-top: 1rem; border-top: 1px dashed var(--rule) }
.controls > footer { display: flex; justify-content: space-between; align-items: center; margin: auto -0.5rem 0 0 }
.papers button:not(.primary, .ghost), .controls input[inputmode] {
  border: 1px solid var(--rule);
  background: #fffaf0;
}

.papers button:not(.primary, :disabled):hover { background: #eadfc6 }

dialog { background: var(--paper) }

.guide { display: grid; gap: 0.3rem; margin: 0; padding: 0; list-style: none; line-height: 1.35 }
.guide b { color: var(--primary-text) }

.actions { display: grid; grid-template-columns: 1fr 1fr; gap: 0.4rem }
.actions button { justify-content: start; padding-inline: 0.65rem; white-space: nowrap }
.actions button:last-child:nth-child(odd) { grid-column: span 2; justify-content: center }

/* A wide window has the chart on the table's other side. */
@media (min-width: 72rem) {
  main {
    --chart-height: max(100dvh - 22.5rem, min(16rem, 100dvh - 3rem));
    grid-template:
      "header table fixing" auto "controls table fixing" minmax(0, 1fr)
      / 20rem minmax(0, 1fr) clamp(21rem, 31vw, 38rem);
  }

  .papers { display: contents }
  .controls, .fixing { overflow-y: auto }
  .fixing { grid-area: fixing; align-content: safe center; padding-top: 0.8rem }
}

/* Until then it's under the title, which makes room for it. */
@media (max-width: 71.99rem) {
  main > header { padding: 0.45rem 1rem; white-space: nowrap }
  main > header p { display: none }
  h1 { font-size: 1.1rem }
  h1 span { display: inline }
  .controls { padding: 0.8rem 1rem 1rem; border-top: 1px dashed var(--rule) }
}

/* The table goes above the rest on an upright screen, or one too narrow for both. It leaves room on
   the first screen for the title, the chart and its key. */
@media (max-width: 52rem) and (orientation: portrait), (max-width: 34rem) {
  main {
    --chart-height: min(36svh, 67vw);
    --table-height: clamp(11.6rem, 100svh - var(--chart-height) - 4rem, 150vw);
    display: block;
    height: auto;
  }

  main > div.table-top { height: var(--table-height) }
  .fixing { padding-top: 0.25rem }

  /* The rest scrolls under the table, so that a button is seen to work, unless that would leave no
     room for the buttons. The margin keeps the focus from going under it too. */
  @media (min-height: 20rem) {
    main > div.table-top { position: sticky; top: 0; z-index: 1 }
    .papers * { scroll-margin-top: calc(var(--table-height) + 0.25rem) }
  }
}

/* Where there's little room, the buttons come before the words. */
@media (max-width: 71.99rem), (max-height: 32rem) {
  .controls .actions { order: -1 }
}

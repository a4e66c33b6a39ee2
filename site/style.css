@import "stet/look";

@palette { color: #a8402f; gray: warm }

:root {
  --paper: #f5eddc;
  --ink: #2a2622;
  --faded-ink: #665c4e;
  --rule: #cdbfa3;
  --font-heading: "Iowan Old Style", "Palatino Linotype", Palatino, Georgia, serif;
}

html, body { margin: 0; background: var(--paper) }

/* A paper pattern lies beside a painted table. */
main {
  display: grid;
  grid-template: "header table" auto "controls table" minmax(0, 1fr) / 20rem minmax(0, 1fr);
  height: 100dvh;
  background: var(--paper);
  color: var(--ink);
}

main > header { grid-area: header; padding: 1.4rem 1.4rem 0.9rem }
h1 { margin: 0; font: 700 1.65rem/1.15 var(--font-heading); letter-spacing: -0.02em }
h1 span { display: block; color: var(--primary-text); font-style: italic; font-weight: 400 }
main > header p { margin: 0.4rem 0 0; color: var(--faded-ink); font-size: 0.85rem }

.controls {
  grid-area: controls;
  display: flex;
  flex-direction: column;
  gap: 1rem;
  padding: 0.2rem 1.4rem 1.2rem;
  overflow-y: auto;
  font-size: 0.875rem;
}

.controls > section { padding-top: 1rem; border-top: 1px dashed var(--rule) }
.controls > footer { display: flex; justify-content: space-between; align-items: center; margin: auto -0.5rem 0 0 }
.controls button:not(.primary, .ghost), .controls input[inputmode] {
  border: 1px solid var(--rule);
  background: #fffaf0;
}

.controls button:not(.primary, :disabled):hover { background: #eadfc6 }

dialog { background: var(--paper) }

.guide { display: grid; gap: 0.3rem; margin: 0; padding: 0; list-style: none; line-height: 1.35 }
.guide b { color: var(--primary-text) }

.actions { display: grid; grid-template-columns: 1fr 1fr; gap: 0.4rem }
.actions button { justify-content: start; padding-inline: 0.65rem; white-space: nowrap }

/* The table goes above the controls on an upright screen, or one too narrow for both. */
@media (max-width: 52rem) and (orientation: portrait), (max-width: 34rem) {
  main {
    grid-template: "header" auto "table" min(72svh, 150vw) "controls" auto / minmax(0, 1fr);
    height: auto;
  }

  main > header { padding: 0.7rem 1rem }
  main > header p { display: none }
  h1 { font-size: 1.2rem }
  h1 span { display: inline }
  .controls { padding: 0.8rem 1rem 1rem }
}

/* Where there's little room, the buttons come before the words. */
@media (max-width: 52rem), (max-height: 32rem) {
  .actions { order: -1 }
}

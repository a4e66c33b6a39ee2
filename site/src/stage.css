.table-top {
  grid-area: table;
  position: relative;
  background:
    radial-gradient(ellipse at 42% 42%, #0000 35%, #04101799),
    url(/grain.svg),
    #284654;
}

canvas {
  position: absolute;
  inset: 0;
  width: 100%;
  height: 100%;
  touch-action: none;
  user-select: none;
  -webkit-tap-highlight-color: transparent;
}

canvas:focus-visible { outline: 2px solid #f5eddc99; outline-offset: -4px }
.pointer { cursor: pointer }
.grab { cursor: grab }
.grabbing { cursor: grabbing }

p {
  position: absolute;
  inset: auto 1rem clamp(0.4rem, 2.5vh - 0.4rem, 1.4rem);
  margin: 0;
  color: #f0e6d0;
  font: italic clamp(0.95rem, 1.5vw, 1.25rem) / 1.2 var(--font-heading);
  text-align: center;
  text-shadow: 0 1px 4px #000;
  text-wrap: balance;
  pointer-events: none;
}

.finish { position: absolute; inset: 0; overflow: hidden; pointer-events: none }

/* Here the page scrolls, and in a very short window it takes the table with it. */
@media (max-width: 52rem) and (orientation: portrait), (max-width: 34rem) {
  .finish { position: fixed; z-index: 1 }
}

.note {
  position: relative;
  display: flex;
  align-items: center;
  gap: 0.75em;
  width: fit-content;
  max-width: calc(100% - 0.5rem);
  margin: clamp(0.15rem, 3vh - 1rem, 1.2rem) auto 0;
  padding: 0.25em 0.4em 0.25em 0.7em;
  border-radius: 0.5rem;
  background: var(--paper);
  box-shadow: 0 2px 10px #0008;
  font-size: clamp(0.72rem, min(1.15vw, 2vh), 1.1rem);
  line-height: 1.25;
}

strong { display: block; color: var(--primary-text); font: italic 700 1.3em/1.1 var(--font-heading) }
button { flex: none; padding-inline: 0.6em; font-size: inherit; pointer-events: auto }

i {
  position: absolute;
  top: -2rem;
  width: 1.1rem;
  height: 0.6rem;
  border-top: 4px solid;
  border-radius: 50%;
  animation: fall linear;
}

@keyframes fall { to { translate: 2rem calc(100vh + 2rem); rotate: 3turn } }
@media (prefers-reduced-motion: reduce) { i { display: none } }

figure { margin: 0 0.2rem }

/* Only its width is set, so that the drawing fills it and a pointer's place can be scaled. */
.sheet {
  width: min(100%, var(--chart-height) * 376 / 252);
  margin-inline: auto;
  cursor: pointer;
  touch-action: manipulation;
  user-select: none;
  -webkit-tap-highlight-color: transparent;
}

.sheet svg { display: block; width: 100% }

text { fill: var(--ink); font-size: 10px; text-anchor: middle; dominant-baseline: central }

.knit { fill: #fffdf7 }
.purl { fill: #ddd2ba }
.dots { stroke: #665c4e; stroke-width: 2.2; stroke-linecap: round }
.lines { stroke: #a89a7e; stroke-width: 0.4 }

.crossing path { stroke: var(--ink); stroke-width: 0.5; stroke-linejoin: round }
.behind.knit { fill: #fffdf7 }
.behind.purl { fill: #b5a789 }
.from-left { fill: #b8492f }
.from-right { fill: #2c5870 }

.chosen { fill: none; stroke: #7b2fe0; stroke-width: 2.2 }
.marked { fill: #ffd23f99; stroke: #111; stroke-width: 1.3 }

figcaption {
  display: flex;
  flex-wrap: wrap;
  justify-content: center;
  gap: 0 0.5rem;
  margin: 0;
  color: var(--ink);
  font-size: 0.7rem;
  line-height: 1.25rem;
}

figcaption span { display: flex; align-items: center; gap: 0.25rem }
figcaption svg { outline: 1px solid #a89a7e }

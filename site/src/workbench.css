section { display: grid; gap: 0.6rem; padding-inline: 1rem }

/* There's room for the longest message, so the buttons stay put under a finger. */
p { min-height: 3lh; margin: 0; line-height: 1.35 }

dl { display: grid; grid-template-columns: 1fr 1fr; gap: 0.4rem; margin: 0 }
dl div { display: flex; align-items: baseline; gap: 0.5rem; white-space: nowrap }
dt, dd { margin: 0; color: inherit; font: inherit }
dd { font-weight: 650; font-variant-numeric: tabular-nums }

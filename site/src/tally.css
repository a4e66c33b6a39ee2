.knitted { --tint: #35596b }
.in-ladders { --tint: #c2452d }
.in-heap { --tint: #d19f3c }

.bar { display: flex; height: 0.7rem; border-radius: 1rem; overflow: hidden }
.bar span {
  flex-basis: 0;
  background: repeating-linear-gradient(120deg, #0000 0 5px, #fff4 5px 7px) var(--tint);
}

dl { display: grid; gap: 0.2rem; margin: 0.6rem 0 0 }
dl div { display: flex; justify-content: space-between; gap: 1rem }
dt, dd { margin: 0; color: inherit; font: inherit }
dd { font-variant-numeric: tabular-nums }
dl div:not(.total) dt::before {
  content: "";
  display: inline-block;
  width: 0.6em;
  height: 0.6em;
  margin-right: 0.5em;
  border-radius: 50%;
  background: var(--tint);
}

.total { padding-top: 0.25rem; border-top: 1px solid var(--rule); font-weight: 650 }

.slate {
  --chalk: #f1efe4;
  --faint: #b5c4bc;
  --board: #253833;
  padding: 0.7rem 0.8rem 0.4rem;
  border: 0.4rem solid #a06e3f;
  border-radius: 0.8rem;
  background: var(--board);
  color: var(--chalk);
}

header { display: flex; flex-wrap: wrap; align-items: baseline; justify-content: space-between; gap: 0 1rem; }
h2 { font-size: 1.35rem; }
h2 small { color: var(--faint); font-size: 0.95rem; font-style: italic; font-weight: 400; }
.condition { margin: 0; color: #f5cf7a; }

svg { display: block; inline-size: 100%; max-inline-size: 32rem; block-size: auto; margin: 0.25rem auto 0; }
text { fill: var(--faint); font-size: 12px; text-anchor: middle; }
.axis { text-anchor: end; dominant-baseline: central; }
.hint { font: italic 16px var(--font-heading); }
.grid { stroke: var(--chalk); opacity: 0.16; }
.tiring { fill: #f08a5d; }
.cost, .warm { fill: #f7b596; }

.next { fill: none; stroke: var(--chalk); stroke-dasharray: 3 3; opacity: 0.6; }
.show-line path { stroke: #f5cf7a; stroke-width: 2; }
.show-line text { fill: #f5cf7a; font-weight: 700; text-anchor: end; }

.mark path { stroke: #ff9c8a; stroke-width: 3; stroke-linecap: round; }
.mark circle { fill: #a8e6a1; }
.mark text { fill: var(--chalk); stroke: var(--board); stroke-width: 3; paint-order: stroke; }

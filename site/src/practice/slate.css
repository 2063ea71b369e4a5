.slate {
  --chalk: #f1efe4;
  --faint: #b5c4bc;
  --board: #253833;
  padding: 0.7rem 0.8rem 0.4rem;
  border: 0.4rem solid #a06e3f;
  border-radius: 0.8rem;
  background: var(--board);
  color: var(--chalk);
}

header { display: flex; flex-wrap: wrap; align-items: baseline; justify-content: space-between; gap: 0 1rem; }
h2 { font-size: 1.35rem; }
h2 small { color: var(--faint); font-size: 0.95rem; font-style: italic; font-weight: 400; }
.condition { margin: 0; color: #f5cf7a; }

svg { display: block; inline-size: 100%; max-inline-size: 32rem; block-size: auto; margin: 0.25rem auto 0; }
text { fill: var(--faint); font-size: 12px; text-anchor: middle; }
.axis { text-anchor: end; dominant-baseline: central; }
.hint { font: italic 16px var(--font-heading); }
.grid { stroke: var(--chalk); opacity: 0.16; }
.tiring { fill: #f08a5d; }
.cost, .warm { fill: #f7b596; }

.next { fill: none; stroke: var(--chalk); stroke-dasharray: 3 3; opacity: 0.6; }
.show-line path { stroke: #f5cf7a; stroke-width: 2; }
.show-line text { fill: #f5cf7a; font-weight: 700; text-anchor: end; }

:is(.mark, .earlier) path { stroke: #ff9c8a; stroke-width: 3; stroke-linecap: round; }
:is(.mark, .earlier) circle { fill: #a8e6a1; }
.mark text { fill: var(--chalk); stroke: var(--board); stroke-width: 3; paint-order: stroke; }
rect.in-show { fill: none; stroke: #f5cf7a; stroke-width: 2.5; }

.tally { display: flex; align-items: baseline; gap: 0.5rem; padding-block: 0.35rem; border-block-start: 1px solid #f1efe429; }
h3 { flex: none; font-size: 0.95rem; }
ul { display: flex; flex-wrap: wrap; gap: 0.2rem; margin: 0; padding: 0; list-style: none; }
li { margin: 0; padding: 0.1rem 0.35rem; border: 1px solid transparent; border-radius: 0.3rem; color: #ff9c8a; font-size: 0.85rem; line-height: 1.2; }
li.hit { color: #a8e6a1; }
li.in-show { border-color: #f5cf7a; }
li span { color: #f5cf7a; }
li small { display: block; color: var(--faint); }

/* A high-contrast theme replaces the board's color, but not an SVG's. Shape tells a hit from a miss. */
@media (forced-colors: active) {
  .slate { --chalk: CanvasText; --faint: CanvasText; --board: Canvas; }
  .cost, .warm, .show-line text, :is(.mark, .earlier) circle { fill: CanvasText; }
  .show-line path, :is(.mark, .earlier) path, rect.in-show { stroke: CanvasText; }
  .next { opacity: 1; }
  li:not(.in-show) { border-color: Canvas; }
}

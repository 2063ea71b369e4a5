.luck { display: grid; align-content: space-between; gap: 0.4rem; padding: 1.1rem 1.25rem 0.75rem; }
h2 { font-size: 1.5rem; }
p { margin: 0; }
small { color: var(--muted-foreground); text-align: center; }

svg { inline-size: 100%; max-inline-size: 34rem; block-size: auto; margin-inline: auto; overflow: visible; }
text { fill: var(--muted-foreground); font-size: 12px; text-anchor: middle; }
.base { stroke: var(--rule); }

.outcome { color: light-dark(#b3a07c, #8a7b66); }
.tonight { color: var(--foreground); }
.average { color: var(--primary-text); }
.outcome path { stroke: currentColor; stroke-width: 2; }
.outcome circle, .average path { fill: currentColor; }

.caption { fill: currentColor; stroke: var(--panel); stroke-width: 3; paint-order: stroke; font-weight: 700; }
.from-start { text-anchor: start; }
.from-end { text-anchor: end; }

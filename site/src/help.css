.help { inline-size: min(38rem, 100vw - 1.5rem); max-inline-size: none; }
h2 { font-size: 1.5rem; }
h3 { margin-block: 1.1rem 0; font-size: 1.1rem; }
p { margin-block: 0.4rem 0; color: inherit; }

.temperaments { display: grid; grid-template-columns: repeat(3, 1fr); gap: 1rem; margin-block-start: 0.9rem; }
figure { margin: 0; }
figcaption { display: grid; color: inherit; line-height: 1.25; }
small { color: var(--muted-foreground); }
svg { inline-size: 100%; block-size: auto; }
polyline { fill: none; stroke: var(--primary-text); stroke-width: 4; stroke-linejoin: round; }

svg { display: block; inline-size: 100%; block-size: auto; cursor: crosshair; }

text { fill: var(--muted-foreground); font-size: 11px; text-anchor: middle; }
.level { text-anchor: end; dominant-baseline: central; }
.title { font-style: italic; text-anchor: end; }
.readout { fill: var(--foreground); font-weight: 700; text-anchor: start; }
.rule { stroke: var(--rule); }
.probe { stroke: var(--muted-foreground); }

polyline { fill: none; stroke: var(--foreground); stroke-width: 2; stroke-linejoin: round; }
polygon { fill: #e8b84a; opacity: 0.3; }
.fresh polyline { stroke: #e8925f; stroke-width: 1.5; stroke-dasharray: 4 3; }
.fresh polygon { display: none; }

.chosen { stroke: var(--primary-text); stroke-dasharray: 2 2; }
.player { fill: var(--primary-text); stroke: var(--panel); }
.coach { fill: var(--coach); stroke: var(--panel); }
.best { fill: var(--panel); stroke: var(--best); stroke-width: 1.8; }
.landed { fill: var(--muted-foreground); opacity: 0.7; }
.missed { stroke: var(--muted-foreground); stroke-width: 1.6; }

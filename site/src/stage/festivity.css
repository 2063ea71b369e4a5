.cord { stroke: #1b1715; stroke-width: 0.5; }
.glow { fill: #ffc95e; opacity: 0.22; }
.lantern { fill: #ffe3a1; stroke: #1b1715; stroke-width: 0.8; }

.fiddle { fill: #a8481a; stroke: #3c1a08; stroke-width: 0.4; }
.neck { stroke: #f3e7cd; stroke-width: 1; stroke-linecap: round; }
.bow { stroke: #f3e7cd; stroke-width: 0.5; }

.crowd { fill: #150f1c; }
.arms { stroke: #150f1c; stroke-width: 2.8; stroke-linecap: round; transform: translateY(18px); }
.cheering .arms { transform: none; }

@media (prefers-reduced-motion: no-preference) {
  .nightfall { animation: fade-in 1s; }
  .arms { transition: transform 0.25s; }
}

@keyframes fade-in { from { opacity: 0; } }

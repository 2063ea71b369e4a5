.felt { fill: #1b1715; }
.band, .tag { fill: #b3262e; }
.stick { stroke: #5d3a1a; stroke-width: 1.1; stroke-linecap: round; }
.skirt { fill: #1f2738; }
.hem { fill: none; stroke: #e8b84a; stroke-width: 1.2; stroke-dasharray: 1.4 0.8; }
.apron { fill: #fffaf0; }

.post { fill: #f5ead3; stroke: #b38a58; stroke-width: 0.4; }
.notch { stroke: #5d3a1a; stroke-width: 0.25; }
.numeral { fill: #5d3a1a; font-size: 3.3px; text-anchor: end; dominant-baseline: central; }
.guide { stroke: #b3262e; stroke-width: 0.4; stroke-dasharray: 1.2 1; }

.reading text {
  fill: #fff;
  font-size: 5px;
  font-weight: 700;
  text-anchor: middle;
  dominant-baseline: central;
}

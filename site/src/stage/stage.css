.stage {
  position: relative;
  inline-size: min(100%, var(--widest-stage));
  margin-inline: auto;
  overflow: hidden;
  user-select: none;
}

.stage > svg { display: block; inline-size: 100%; block-size: auto; }

.grip {
  position: absolute;
  left: 48%;
  width: 32%;
  cursor: ns-resize;
  touch-action: none;
}

.shadow { fill: #000; opacity: 0.18; }
.sweat { fill: #8fd0f2; stroke: #27689c; stroke-width: 0.25; }
.bench { fill: #24485c; }

.verdict {
  fill: #3a3f4b;
  stroke: #fffaf0;
  stroke-width: 2;
  stroke-linejoin: round;
  paint-order: stroke;
  font: 700 13px var(--font-heading);
  text-anchor: end;
}

.verdict.hit { fill: #2a7343; }

.linen { fill: #fffaf0; stroke: #8a6f52; stroke-width: 0.25; }
.breeches { fill: #272733; }
.shoe, .eye { fill: #191411; }
.silver { fill: #e6e8ea; }
.cheek { fill: #e0564a; opacity: 0.3; }
.garter { stroke: #b3262e; stroke-width: 1.2; }
.trim { stroke: #e8b84a; stroke-width: 0.9; }
.smile { fill: none; stroke: #7a3526; stroke-width: 0.35; stroke-linecap: round; }
.braid { fill: none; stroke-width: 2.4; stroke-linecap: round; stroke-dasharray: 0.3 1.6; }
.far .linen { fill: #e6dcc9; }
.far .breeches { fill: #17171f; }

.portrait {
  inline-size: 2.75rem;
  block-size: 2.75rem;
  flex: none;
  border-radius: 50%;
  background: #d9b888;
}

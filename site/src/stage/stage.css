.stage { position: relative; overflow: hidden; user-select: none; }
.stage > svg { display: block; inline-size: 100%; block-size: auto; }

.grip {
  position: absolute;
  left: 48%;
  width: 32%;
  cursor: ns-resize;
  touch-action: none;
}

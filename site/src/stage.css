.stage { position: relative; grid-area: stage; overflow: hidden; user-select: none }

svg {
  --edge: clamp(4px, 1vw, 14px);
  position: absolute;
  inset: var(--edge);
  width: calc(100% - 2 * var(--edge));
  height: calc(100% - 2 * var(--edge));
  overflow: visible;
}

#mat { touch-action: none; cursor: crosshair; will-change: transform }
#mat:focus:not(:focus-visible) { outline: none }
#mat.holding-landmark { cursor: pointer }
#mat.holding-eraser { cursor: cell }
#mat.holding-mover { cursor: grab }

.mat-shadow { fill: #5b3b1a55; stroke: #5b3b1a22; stroke-width: 70 }

.wet-road, .wet-line, .rubbed { fill: none; stroke-linecap: round; stroke-linejoin: round }
.wet-road { stroke: #39404b; opacity: 0.75 }
.wet-line { stroke: white; stroke-width: 16; stroke-dasharray: 70 110 }
.nib { fill: #ffffff80; stroke: var(--ink); stroke-width: 36 }
.rubbed { stroke: #ff6f91; opacity: 0.8 }

.invitation {
  position: absolute;
  inset: 0;
  display: grid;
  place-items: center;
  margin: 0;
  color: #2f6128;
  font: 700 clamp(1.3rem, 3.5vw, 2.6rem) var(--font-heading);
  rotate: -4deg;
  pointer-events: none;
}

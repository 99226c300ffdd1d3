.pens { display: grid; grid-template-columns: 1fr 1fr; gap: 0.4rem }

.tool {
  display: flex;
  align-items: center;
  justify-content: start;
  gap: 0.6rem;
  grid-column: span 2;
  min-height: 2.75rem;
  padding: 0.35rem 0.5rem;
  border: 2px solid var(--line);
  border-radius: 14px;
  background: white;
  text-align: start;
  line-height: 1.2;
  cursor: pointer;
}

.tool:hover { border-color: #c9b48c }
.tool[aria-pressed="true"] { border-color: var(--ink); background: #ffe48a }
.tool small { display: block; color: #665744 }
.eraser, .mover { grid-column: auto; justify-content: center }

.swatch { flex: none; width: 2.5rem; border-radius: 9px; background: #9dd072; fill: none }
.swatch-road { stroke: var(--asphalt); stroke-width: 9; stroke-linecap: square }
.swatch-line { stroke: white; stroke-dasharray: 3 4 }
.avenue .swatch-road { stroke-width: 14 }
.avenue .swatch-line { stroke-width: 1.6; stroke-dasharray: 7 4 }
.highway .swatch-road { stroke-width: 20 }
.highway .swatch-line { stroke: #ffd044; stroke-width: 2.2; stroke-dasharray: none }

@media (orientation: portrait) {
  .pens { grid-template-columns: repeat(6, 1fr) }
  .tool { flex-direction: column; justify-content: center; gap: 0.2rem; grid-column: auto; padding: 0.35rem 0; font-size: 0.8rem }
  .tool small { display: none }
}

@media (orientation: portrait) and (max-width: 30rem) {
  .pens { gap: 0.2rem }
  .tool { font-size: 0.7rem }
  .swatch { width: 2rem }
}

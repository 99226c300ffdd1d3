/* The hint about keys takes the other's place while the keyboard is on the grid. */
.hints { display: grid; margin: 0 0 0.5rem }
.hints span { grid-area: 1 / 1 }
#grid-keys, .hints:has(+ .picker :focus-visible) .by-pointer { visibility: hidden }
.hints:has(+ .picker :focus-visible) #grid-keys { visibility: visible }

.picker {
  display: grid;
  grid-template: ". numbers" auto "letters map" auto / auto minmax(0, 1fr);
  gap: 2px;
  width: min(100%, max(24rem, (100dvh - 25rem) * 1.5));
  margin: 0 auto;
  font-size: clamp(8px, 2.2vw, 11px);
  line-height: 1;
  user-select: none;
}

.numbers, .letters { display: grid; place-items: center; color: #665744 }
.numbers { grid-area: numbers; grid-template-columns: repeat(var(--per-side), minmax(0, 1fr)) }
.letters { grid-area: letters; grid-template-rows: repeat(var(--per-side), minmax(0, 1fr)) }

.map { position: relative; grid-area: map }

/* The town has a layer of its own, so that it isn't painted again whenever a sheet changes. */
.map svg { display: block; width: 100%; will-change: transform }

/* One finger chooses, and two zoom in on a phone's small sheets. */
#grid {
  position: absolute;
  inset: 0;
  display: grid;
  grid-template: repeat(var(--per-side), minmax(0, 1fr)) / repeat(var(--per-side), minmax(0, 1fr));
  touch-action: pinch-zoom;
}

#grid button { min-width: 0; min-height: 0; padding: 0; border-radius: 0; box-shadow: inset 0 0 0 0.5px #3d3128aa; transition: none }
#grid [aria-pressed="true"] { background: none }
#grid [aria-pressed="false"] { background: #2b262099 }
#grid :focus-visible { z-index: 1; outline: 3px solid white; outline-offset: -1px; box-shadow: 0 0 0 4px var(--ink) }

.verdict { display: flex; align-items: start; gap: 0.75rem; min-height: 3lh; margin: 0.75rem 0 0.25rem }
.verdict div { flex: 1 }
.verdict p { margin: 0 }
#refusal { color: var(--primary-text); font-weight: 600 }

@media (max-width: 30rem) {
  .verdict { flex-direction: column-reverse; gap: 0.5rem }
  .verdict div { min-height: 4lh }
}

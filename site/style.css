@import "stet/look";

@palette { color: #cf4630; gray: warm }

:root {
  --asphalt: #59616e;
  --ink: #3d3128;
  --paper: #fffaee;
  --line: #eadfc6;
  --radius: 12px;
  --font-heading: ui-rounded, "Arial Rounded MT Bold", "Trebuchet MS", system-ui, sans-serif;
}

.playroom {
  display: grid;
  grid-template: "bar bar" auto "side stage" minmax(0, 1fr) "side notice" auto / 15.5rem minmax(0, 1fr);
  height: 100dvh;
  color: var(--ink);
  background: repeating-linear-gradient(#e9c998 0 86px, #d3ae78 0 88px, #e4c18d 0 174px, #d3ae78 0 176px);
}

.toolbar {
  grid-area: bar;
  display: flex;
  align-items: center;
  gap: 0.25rem;
  padding: 0.5rem 0.9rem;
  border-bottom: 2px solid var(--line);
  background: var(--paper);
}

h1 {
  margin: 0 auto 0 0;
  padding: 0.3rem 1rem;
  border-radius: 10px;
  outline: 2px solid white;
  outline-offset: -5px;
  background: #23774a;
  color: white;
  font-size: 1.25rem;
  font-weight: 700;
  white-space: nowrap;
}

aside {
  grid-area: side;
  display: grid;
  align-content: start;
  gap: 1rem;
  padding: 0.9rem;
  overflow-y: auto;
  background: var(--paper);
}

aside section { display: grid; align-content: start; gap: 0.5rem }
aside .segmented { display: flex; width: auto }
aside .segmented button { flex: auto }
aside h2 { margin: 0; font-size: 1rem; font-weight: 700 }

.figures { display: grid; grid-template-columns: 1fr 1fr; gap: 0.4rem; margin: 0 }
.figures div { display: flex; flex-direction: column-reverse; padding: 0.35rem 0.6rem; border-radius: 10px; background: #f6edd7 }
.figures .takers { grid-column: span 2; background: #ffe48a }
.figures dt { color: #665744; font-size: 0.78rem }
.figures dd { margin: 0; font-size: 1.25rem; font-weight: 700; line-height: 1.2; font-variant-numeric: tabular-nums }

/* Its height is fixed, or a longer message would move the mat under the pen. */
.notice {
  grid-area: notice;
  display: grid;
  place-items: center;
  height: 3rem;
  margin: 0.4rem 0.9rem 0.5rem;
  padding: 0 0.8rem;
  overflow-y: auto;
  border-radius: 14px;
  background: var(--paper);
  font-weight: 600;
  line-height: 1.25;
  text-align: center;
}

@media (orientation: portrait) {
  .playroom { grid-template: "bar" auto "stage" minmax(40dvh, 1fr) "notice" auto "side" minmax(0, auto) / minmax(0, 1fr) }
  aside { grid-template-columns: repeat(auto-fit, minmax(16rem, 1fr)); max-height: 36dvh }
  aside > :first-child { grid-column: 1 / -1 }
}

@media (max-width: 46rem) {
  .toolbar { gap: 0; padding-inline: 0.5rem }
  .toolbar button { padding-inline: 0.45rem }
  .toolbar button span { position: absolute; width: 1px; overflow: hidden; clip-path: inset(50%) }
  h1 { padding-inline: 0.7rem; font-size: 0.95rem }
  .notice { height: 4.6rem; font-size: 0.85rem }
}

@page { size: landscape; margin: 10mm }

/* Printing from the browser's own menu gives what's on the screen, on one sheet. */
@media print {
  .playroom { display: block; height: auto; background: none }
  .toolbar, aside, .notice, .stage button, .stage .invitation, .playroom:has(dialog) .stage { display: none }
  .stage { height: 170mm }
}

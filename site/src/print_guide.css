.guide {
  display: grid;
  grid-template: "head head" auto "map steps" 150mm "foot foot" auto / 186mm 1fr;
  gap: 4mm 5mm;
  width: 259mm;
  margin: 0 auto;
  color: black;
  font-size: 10.5pt;
  line-height: 1.3;
  break-inside: avoid;
}

header { grid-area: head }
h2 { margin: 0; font-size: 16pt; line-height: 1.2 }
p { margin: 0 }
ol { grid-area: steps; margin: 0; padding-left: 6mm }
li { margin: 0 0 3mm }
footer { grid-area: foot; display: flex; align-items: center; gap: 5mm }

.map { grid-area: map; max-width: none }
.unchosen { fill: white }
.seams { fill: none; stroke: black }
text { stroke: white; stroke-width: 0.45em; stroke-linejoin: round; paint-order: stroke; font-weight: 700; text-anchor: middle; dominant-baseline: central }

.bar { flex: none; width: 100mm; height: 5mm; overflow: visible }
.bar path { stroke: black; stroke-width: 0.3 }

/* Inside their margins, A4 and Letter both have room for 259.4 × 190 mm. */
.play-page { display: block; width: 259mm; max-width: none; height: 188mm; margin: 0 auto; break-inside: avoid }
.play-page:not(:first-child) { break-before: page }

.cut { fill: none; stroke: black; stroke-width: 0.2 }
.arrows { fill: black }

/* White grass has no edge for scissors to follow. */
.guideline { display: none; fill: none; stroke: #999; stroke-width: 0.15; stroke-dasharray: 1 2 }
:global(.saves-ink) .guideline { display: inline }

text { fill: black; font-size: 3.8px }
.legend { fill: #555; font-size: 3px }
.name { font-size: 6px; font-weight: 700 }
.neighbors { text-anchor: end }

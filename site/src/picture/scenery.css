.grass { fill: var(--grass, #9dd072) }
.stitches { fill: none; stroke: #f4fbe3; stroke-width: 18; stroke-dasharray: 110 90; stroke-linecap: round }
.block { fill: var(--grass, #84c262) }

.lot { stroke: var(--fence, #fbf7e4); stroke-width: 13; stroke-linejoin: round }
.lawn-0 { fill: var(--grass, #bfe28f) }
.lawn-1 { fill: var(--grass, #b0db82) }
.lawn-2 { fill: var(--grass, #cfe79a) }
.yard-school { fill: var(--grass, #f6c9a0) }
.yard-fire_station { fill: var(--grass, #c5c8ce) }
.yard-hospital { fill: var(--grass, #b4def5) }
.driveway { stroke: #efe6d2; stroke-width: 70 }

.paint-0 { --roof: #dc4f3d; --wall: #fff4dc }
.paint-1 { --roof: #3c76c4; --wall: #ffffff }
.paint-2 { --roof: #ec8a2c; --wall: #fff8e8 }
.paint-3 { --roof: #8659a8; --wall: #ffe2e4 }
.paint-4 { --roof: #a3503a; --wall: #ffdf7e }

@media screen and (prefers-reduced-motion: no-preference) {
  :global(.stage) .house use { animation: move-in 0.45s cubic-bezier(0.3, 1.6, 0.6, 1) backwards }
  :global(.stage) .paint-1 use { animation-delay: 70ms }
  :global(.stage) .paint-2 use { animation-delay: 140ms }
  :global(.stage) .paint-3 use { animation-delay: 210ms }
  :global(.stage) .paint-4 use { animation-delay: 280ms }
}

@keyframes move-in { from { scale: 0 } }

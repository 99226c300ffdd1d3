.stickers { position: absolute; width: 0; height: 0 }

.wall, .roof, .window { stroke: #4a3a34; stroke-width: 8; stroke-linejoin: round }
.wall { fill: var(--wall) }
.roof { fill: var(--roof) }
.window { fill: #a6dcf5; stroke-width: 6 }
.awning { stroke: white; stroke-width: 36; stroke-dasharray: 22 }
.garden-path { fill: #efe6d2 }

.apples { stroke: #f0563f; stroke-width: 24; stroke-linecap: round }
.water { fill: #66bfe8; stroke: #e9e0b8; stroke-width: 36 }
.ripples { fill: none; stroke: white; stroke-width: 14; stroke-linecap: round }

.bodywork { fill: var(--paint); stroke: #232933; stroke-width: 7 }
.cargo { fill: white }
.glass { fill: #233247 }

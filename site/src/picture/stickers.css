.stickers { position: absolute; width: 0; height: 0 }

.wall, .roof, .window, .clock, .garage, .flame { stroke: #4a3a34; stroke-width: 8; stroke-linejoin: round }
.wall { fill: var(--wall) }
.roof { fill: var(--roof) }
.window { fill: #a6dcf5; stroke-width: 6 }
.awning { stroke: white; stroke-width: 36; stroke-dasharray: 22 }
.garden-path { fill: #efe6d2 }

.school { --roof: #17857d; --wall: #ffd42e }
.fire-station { --roof: #4a3a34; --wall: #e0262b }
.hospital { --roof: #2f8fd6; --wall: white }
.clock, .garage { fill: white; stroke-width: 6 }
.flame { fill: #ffd42e; stroke-width: 6 }
.hands, .letters, .slats { fill: none; stroke: #4a3a34; stroke-width: 7; stroke-linecap: round; stroke-linejoin: round }
.letters { stroke-width: 11 }
.slats { stroke-width: 4 }

.apples { stroke: #f0563f; stroke-width: 24; stroke-linecap: round }
.water { fill: #66bfe8; stroke: #e9e0b8; stroke-width: 36 }
.ripples { fill: none; stroke: white; stroke-width: 14; stroke-linecap: round }

.bodywork { fill: var(--paint); stroke: #232933; stroke-width: 7 }
.cargo { fill: white }
.glass { fill: #233247 }

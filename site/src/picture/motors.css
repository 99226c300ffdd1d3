.color-0 { --paint: #ff5a47 }
.color-1 { --paint: #ffd233 }
.color-2 { --paint: #45b6ff }
.color-3 { --paint: #ff9ed2 }
.color-4 { --paint: #ff9a2e }
.color-5 { --paint: #55e6b4 }

.demand { fill: none; stroke-linecap: round; stroke-linejoin: round; opacity: 0.85 }

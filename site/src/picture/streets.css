path { fill: none; stroke-linejoin: round }

.sidewalks { color: #efe6d2 }
.asphalt { color: var(--asphalt) }
:is(.sidewalks, .asphalt) path { stroke: currentColor }
:is(.sidewalks, .asphalt) circle { fill: currentColor }

.marking { stroke: #fffdf5; stroke-width: 12 }
.lane-line { stroke-width: 10; stroke-dasharray: 55 85; opacity: 0.75 }
.avenue-line { stroke-width: 18; stroke-dasharray: 130 100 }
.highway-line { stroke: #ffd044; stroke-width: 26 }
.zebra { stroke: #fffdf5; stroke-width: 85; stroke-dasharray: 22.3 }

.island { fill: #7fc15b; stroke: #efe6d2; stroke-width: 22 }
.flowers { fill: none; stroke: #fff1a8; stroke-linecap: round; stroke-dasharray: 0 1 }

.bridge-shadow { stroke: #14281440; translate: 20px 35px }
.parapet { stroke: #d9503a }
.posts { stroke: #fff3df; stroke-dasharray: 26 83 }
.deck { stroke: #6d7684 }

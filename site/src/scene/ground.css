.earth { fill: var(--earth) }
.turf { fill: none; stroke: var(--turf); stroke-width: 8; stroke-linejoin: round }
.pebble { fill: #fff; opacity: 0.1 }
.battlement { fill: var(--mortar) }
.water { fill: #4aa3d8 }
.ripple { fill: none; stroke: #e3f5ff; stroke-width: 1.5; stroke-linecap: round }
.trunk { fill: none; stroke: var(--earth); stroke-width: 5 }
.leaves { fill: var(--leaves) }
.cactus { fill: none; stroke: var(--leaves); stroke-width: 8; stroke-linecap: round }

.crags { fill: #5d4a52 }
.rock { fill: #84696a }
.seam { stroke: #6d565c; stroke-width: 3; stroke-dasharray: 26 9 12 15; stroke-linecap: round }
.lawn { fill: #79b85a }

.wall { fill: #fdf3df }
.shaded { fill: #e9d8bd }
.distant { fill: #d5c1ac }
.merlons { stroke: #e9d8bd; stroke-width: 6; stroke-dasharray: 6 4 }
.shadow { fill: #3a2350; opacity: 0.14 }
.window { fill: var(--window, #4a3b5c) }
.gate { fill: #6b4430 }
.thatch { fill: #b9714f }
.roof { fill: #3f6fb5 }
.keep .roof, .shield { fill: #c8413f }
.shield { stroke: #ffd977; stroke-width: 2 }
.crown, .hub { fill: #ffd977 }

.pole { stroke: #4a3b5c; stroke-width: 1.3 }
.flag { fill: #f6b93b; animation: flutter 0.9s ease-in-out infinite alternate }
.mast { stroke: #6b4430; stroke-width: 3 }
.blades { fill: #fdf3df; stroke: #6b4430; animation: whirl 0.16s linear infinite alternate }
:global(.down) .blades { animation-play-state: paused }

@keyframes flutter { to { transform: scaleX(0.75) skewY(9deg) } }
@keyframes whirl { to { transform: scaleX(0.25) } }

#scene { position: absolute; inset: 0; width: 100%; height: 100%; overflow: visible; user-select: none }
#kingdom { transition: translate 0.18s ease-out }
.plumb { stroke: #c8413f; stroke-width: 2.5; stroke-dasharray: 1 7; stroke-linecap: round }

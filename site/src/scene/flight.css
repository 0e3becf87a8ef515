#kingdom { cursor: grab }
#kingdom.held { cursor: grabbing }
.plumb { stroke: var(--current-red); stroke-width: 2.5; stroke-dasharray: 1 7; stroke-linecap: round }

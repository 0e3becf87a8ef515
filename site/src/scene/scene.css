#scene {
  position: absolute;
  inset: 0;
  width: 100%;
  height: 100%;
  overflow: visible;
  touch-action: none;
  user-select: none;
}

.scenery, .plumb { pointer-events: none }
.plumb { stroke: #d6403d; stroke-width: 2.5; stroke-dasharray: 1 7; stroke-linecap: round }

#flight { transition: translate 0.16s ease-out }
#kingdom { cursor: grab }
#kingdom.held { cursor: grabbing }

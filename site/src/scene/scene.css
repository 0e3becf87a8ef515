#scene {
  position: absolute;
  inset: 0;
  width: 100%;
  height: 100%;
  overflow: visible;
  touch-action: none;
  user-select: none;
}

.scenery, .down { pointer-events: none }
#flight { transition: translate 0.16s ease-out }

.burst {
  stroke: currentColor;
  stroke-width: 3.5;
  stroke-linecap: round;
  opacity: 0;
  animation: burst 2.6s ease-out 3;
}

.dust {
  fill: #e8dcc8;
  opacity: 0;
  transform-box: fill-box;
  transform-origin: center;
  animation: billow 1.3s ease-out;
}

@keyframes burst {
  0% { scale: 0.1; opacity: 1 }
  30% { opacity: 1 }
  50%, 100% { scale: 1.35; translate: 0 10px; opacity: 0 }
}

@keyframes billow { from { scale: 0.3; opacity: 0.9 } to { scale: 1.5; translate: 0 -18px } }

.settling { animation: settle 0.9s ease-in-out }
.falling { animation: fall 0.95s 0.25s cubic-bezier(0.75, 0, 0.6, 1.3) backwards }
.teetering { animation: teeter 1.4s ease-in-out }

@keyframes settle { 35% { translate: 0 -9px } 55% { translate: 0 4px } 75% { translate: 0 -1.5px } }

@keyframes fall { from { rotate: 0deg; translate: 0 0 } }

@keyframes teeter { 0% { rotate: 0deg } 25% { rotate: 5deg } 55% { rotate: -9deg } }

.rainbow { fill: none; stroke-width: 11; stroke-dasharray: 1; opacity: 0.6; animation: arch 1.8s 0.4s backwards }

@keyframes arch { from { stroke-dashoffset: 1 } }

.brass { --face: #f7cd6b; --edge: #a9701f; --letter: #45280a }
.stone { --face: var(--stone); --edge: var(--mortar); --letter: #fbf6e9 }
.ivory { --face: var(--spare-face, #fffaf0); --edge: var(--spare-edge, #b9a37e); --letter: #2b2338 }

.face { fill: var(--face) }
.edge { fill: var(--edge) }
text { fill: var(--letter); font: 700 24px var(--font-heading); text-anchor: middle }

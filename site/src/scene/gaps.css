.slot { cursor: pointer }
.socket { fill: #ffffff70; stroke: #2b233899; stroke-width: 1.3; stroke-dasharray: 4 3 }
.cursor .socket { fill: #ffffffd9; stroke: none }
.ring { fill: none; stroke: var(--current-red); stroke-width: 2.5; animation: breathe 0.9s infinite alternate }

.filling { animation: rise 0.16s ease-out }
.lifted .filling { opacity: 0.3 }
.sound { --spare-face: #e2f9d4; --spare-edge: #3d9146 }
.unsound { --spare-face: #ffdcd6; --spare-edge: #c8413f }
.unsound .filling { animation: wobble 0.35s }

/* Once the weight is on them, the legs that aren't words crumble. */
:global(.down) .socket { display: none }
:global(.down) .gap:not(.sound) .filling { opacity: 0; animation: crumble 0.8s ease-in }
:global(.down) .sound .filling { animation: none }

.pillar { fill: #6fe07b; filter: drop-shadow(0 0 6px #8dff98); animation: kindle 0.4s }

@keyframes breathe { to { opacity: 0.45 } }
@keyframes rise { from { translate: 0 12px; opacity: 0 } }
@keyframes wobble { 25% { translate: -3px 0 } 75% { translate: 3px 0 } }
@keyframes crumble { from { opacity: 1 } to { translate: 22px 70px; rotate: 50deg } }
@keyframes kindle { from { opacity: 0 } }

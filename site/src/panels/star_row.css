.stars { display: inline-flex; gap: 0.1em }
.total { white-space: nowrap }
.star { display: inline-flex; opacity: 0.35 }
.earned { color: #d9961a; opacity: 1 }
.earned :global(svg) { fill: #f7c548 }
:global(.verdict) .earned { animation: pop 0.4s cubic-bezier(0.3, 1.8, 0.6, 1) backwards }

@keyframes pop { from { scale: 0 } }

@media (forced-colors: active) {
  .star { opacity: 1 }
  .earned :global(svg) { fill: currentColor }
}

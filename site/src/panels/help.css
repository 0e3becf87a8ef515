.pages { display: grid; grid-template-columns: 8rem 1fr 12.5rem; align-items: start; gap: 1.5rem }
.rules, ol { display: grid; gap: 0.6rem; margin: 0 }
ol { padding-left: 1.2rem }
p { margin: 0 }

path { fill: none; stroke: #2b233859 }
text { font-size: 12px; fill: var(--muted-ink) }

@media (forced-colors: active) {
  path { stroke: CanvasText }
  text { fill: CanvasText }
}

.ledger { grid-area: ledger; justify-self: end; width: 13.5rem; margin: 1rem 1rem 0 0 }
.side + .side { margin-top: 0.7rem }

h3 { display: flex; justify-content: space-between; align-items: baseline; margin: 0 0 0.2rem }
h3 { font-size: 0.9rem }
h3 small { font: 0.75rem var(--font-sans); color: var(--muted-ink) }
.held h3 small { font-weight: 700; color: #23702d }

.leg {
  display: flex;
  justify-content: space-between;
  align-items: center;
  width: 100%;
  margin-top: 0.2rem;
  padding: 0.25rem 0.5rem;
  border-radius: 7px;
  background: #2b23380f;
  cursor: pointer;
}

.leg[aria-current="true"] { box-shadow: inset 0 0 0 2px var(--current-red) }
.reading { font: 700 1rem var(--font-mono, monospace); letter-spacing: 0.22em }
.sound { background: #d5f3c6; color: #1c5c25 }
.unsound { background: #ffdcd6; color: #94231f }
.over_water { background: #d7ecfa; color: #1f5a80 }

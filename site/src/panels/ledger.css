.ledger { grid-area: ledger; justify-self: end; width: 13.5rem; margin: 1rem 1rem 0 0 }
.side + .side { margin-top: 0.7rem }

h3 { display: flex; justify-content: space-between; align-items: baseline; margin: 0 0 0.2rem }
h3 { font-size: 0.9rem }
h3 small { font: 0.75rem var(--font-sans); color: #625870 }
.held h3 small { font-weight: 700; color: #23702d }

.leg {
  display: flex;
  justify-content: space-between;
  align-items: center;
  width: 100%;
  margin-top: 0.2rem;
  padding: 0.25rem 0.5rem;
  border-radius: 7px;
  background: #2b23380f;
  cursor: pointer;
}

.leg[aria-current="true"] { box-shadow: inset 0 0 0 2px #d6403d }
.reading { font: 700 1rem var(--font-mono, monospace); letter-spacing: 0.22em }
.sound { background: #d5f3c6; color: #1c5c25 }
.unsound { background: #ffdcd6; color: #94231f }
.over_water { background: #d7ecfa; color: #1f5a80 }

/* The sides sit next to each other here, as they do under the kingdom. */
@media (max-width: 60rem) and (orientation: portrait), (max-width: 56rem) and (min-height: 38rem), (max-width: 38rem) {
  .ledger {
    display: flex;
    justify-self: stretch;
    gap: 0.5rem;
    width: auto;
    max-width: none;
    margin: 0 0.5rem;
    padding: 0.35rem 0.45rem 0.45rem;
  }

  .side { flex: 1; min-width: 0 }
  .side + .side { margin: 0 }
  h3 { margin: 0; font-size: 0.75rem }
  h3 small { font-size: 0.66rem; white-space: nowrap }
  .leg { min-height: 0; padding: 0.1rem 0.3rem }
  .reading { font-size: 0.85rem; letter-spacing: 0.12em }
}

@media (max-height: 32rem) and (min-width: 38.01rem) {
  .ledger { width: 12rem; margin: 0.4rem 0.5rem 0 0; padding: 0.4rem 0.6rem }
  .side + .side { margin-top: 0.2rem }
  h3 { margin: 0; font-size: 0.75rem }
  .leg { min-height: 0; padding: 0 0.3rem }
  .reading { font-size: 0.85rem }
}

@media (max-width: 56rem) and (38rem <= height <= 52rem), (max-width: 38rem) and (max-height: 52rem) {
  .ledger { padding-block: 0.2rem 0.3rem }
  .leg { margin-top: 0.15rem; padding-block: 0.05rem }
}

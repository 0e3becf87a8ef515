.parchment {
  width: min(50rem, 100vw - 1.5rem);
  max-width: none;
  background: var(--parchment);
  color: var(--ink);
}

header { display: flex; flex-wrap: nowrap; justify-content: space-between; align-items: center }
h2 { margin: 0; font-size: 1.5rem; color: #a82f2f }

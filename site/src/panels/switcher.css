.switcher {
  grid-area: switcher;
  align-self: start;
  display: grid;
  gap: 0.4rem;
  max-width: 19rem;
  margin: 1rem 0 0 1rem;
}

button {
  display: flex;
  justify-content: space-between;
  align-items: center;
  min-height: 2.5rem;
  padding: 0 0.8rem;
  border-radius: 10px;
  background: #fffaf0d9;
  box-shadow: 0 2px 10px #1c123326;
  cursor: pointer;
  touch-action: manipulation;
}

button:hover { background: #ffeec4 }
button[aria-current="true"] { background: var(--parchment); box-shadow: inset 0 0 0 2px var(--current-red) }
strong { font-family: var(--font-heading); text-transform: capitalize }
small { display: flex; align-items: center; gap: 0.25em; font-size: 0.8rem; color: var(--muted-ink) }

.switcher {
  grid-area: switcher;
  align-self: start;
  display: grid;
  gap: 0.4rem;
  max-width: 19rem;
  margin: 1rem 0 0 1rem;
}

button {
  display: flex;
  justify-content: space-between;
  align-items: center;
  min-height: 2.5rem;
  padding: 0 0.8rem;
  border-radius: 10px;
  background: #fffaf0d9;
  box-shadow: 0 2px 10px #1c123326;
  cursor: pointer;
  touch-action: manipulation;
}

button:hover { background: #ffeec4 }
button[aria-current="true"] { background: var(--parchment); box-shadow: inset 0 0 0 2px #d6403d }
strong { font-family: var(--font-heading); text-transform: capitalize }
small { display: flex; align-items: center; gap: 0.25em; font-size: 0.8rem; color: #625870 }

@media (max-width: 60rem) and (orientation: portrait), (max-width: 56rem) and (min-height: 38rem), (max-width: 38rem) {
  .switcher { grid-auto-flow: column; grid-auto-columns: 1fr; gap: 0.25rem }
  .switcher { max-width: none; margin: 0.5rem 0 0 0.5rem }
  button { flex-direction: column; justify-content: center; gap: 0; padding: 0; line-height: 1.1 }
  strong { font-size: 0.8rem }
  small { font-size: 0.72rem }
}

@media (max-width: 56rem) and (38rem <= height <= 52rem), (max-width: 38rem) and (max-height: 52rem) {
  .switcher { margin-top: 0.35rem }
  button { min-height: 2.1rem }
}

@media (max-height: 32rem) and (min-width: 38.01rem) {
  .switcher { gap: 0.2rem; margin: 0.5rem 0 0 0.5rem }
  button { min-height: 1.9rem; padding: 0 0.5rem; font-size: 0.82rem }
}

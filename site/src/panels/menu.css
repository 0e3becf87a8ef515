.menu { grid-area: menu; display: flex; justify-content: end; gap: 0.35rem; margin: 1rem 1rem 0 0 }

button {
  height: 2.5rem;
  min-width: 2.5rem;
  border: 0;
  background: var(--parchment);
  box-shadow: 0 2px 10px #1c123326;
  color: var(--ink);
}

button:hover { background: #ffeec4 }

@media (forced-colors: active) {
  button { border: 1px solid }
}

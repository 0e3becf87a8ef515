.menu { grid-area: menu; display: flex; justify-content: end; gap: 0.35rem; margin: 1rem 1rem 0 0 }

button {
  height: 2.5rem;
  min-width: 2.5rem;
  border: 0;
  background: var(--parchment);
  box-shadow: 0 2px 10px #1c123326;
  color: var(--ink);
}

button:hover { background: #ffeec4 }

@media (max-width: 60rem) and (orientation: portrait), (max-width: 56rem) and (min-height: 38rem), (max-width: 38rem) {
  .menu { flex-direction: column; justify-content: start; gap: 0.3rem; margin: 0.5rem 0.5rem 0 }
  button { height: 2.1rem; padding: 0 }
  span { display: none }
}

@media (max-height: 32rem) and (min-width: 38.01rem) {
  .menu { margin: 0.5rem 0.5rem 0 0 }
}

/* The last button hangs down into the sky, so that the picture can start higher. */
@media (max-width: 56rem) and (38rem <= height <= 52rem), (max-width: 38rem) and (max-height: 52rem) {
  .menu { grid-row-end: stage; align-self: start; margin-top: 0.35rem }
}

@media (forced-colors: active) {
  button { border: 1px solid }
}

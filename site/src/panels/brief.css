.brief { grid-area: brief; margin: 1rem 0 0 1rem }

h1 { margin: 0 0 0.7rem; padding-bottom: 0.6rem; border-bottom: 1px solid #2b233826 }
h1 { font-size: 1rem; color: #a82f2f }
h2 { margin: 0.1rem 0 0.4rem; font-size: 1.35rem; line-height: 1.15 }
p { margin: 0 }

.caption { display: flex; justify-content: space-between; align-items: center; gap: 0.5rem }
.caption, .ballast { font-size: 0.8rem; color: #625870 }
.ballast { margin-top: 0.3rem }

.primer {
  display: grid;
  gap: 0.35rem;
  margin: 0.8rem 0 0;
  padding: 0.7rem 0 0 1.1rem;
  border-top: 1px solid #2b233826;
}

.primer li::marker { font-weight: 700; color: #a82f2f }

/* A convoy's buttons and its larger hold take the primer's room. */
@media (max-height: 48rem), (max-width: 60rem) and (max-height: 52rem) {
  :global(.convoy) .primer { display: none }
}

@media (max-width: 60rem) and (orientation: portrait), (max-width: 56rem) and (min-height: 38rem), (max-width: 38rem), (max-height: 32rem) {
  .brief { max-width: none; margin: 0.5rem 0 0 0.5rem; padding: 0.5rem 0.7rem; font-size: 0.82rem }
  h1 { margin: 0; padding: 0; border: 0; font-size: 0.8rem }
  h2 { margin: 0; font-size: 1.1rem }
  .ballast { margin: 0 }
  .primer { display: none }
}

@media (max-width: 56rem) and (38rem <= height <= 52rem), (max-width: 38rem) and (max-height: 52rem) {
  .brief { margin-top: 0.35rem; padding-block: 0.3rem; line-height: 1.25 }
  .clue, .ballast { display: inline }
  .clue::after { content: " " }

  /* The largest landscapes need this line too, so it's left to screen readers. */
  .brief:has(.ballast) h1, :global(.convoy) h1 { position: absolute; clip-path: inset(50%) }

  /* A convoy's buttons need another, so its clue runs on from the title. */
  :global(.convoy) .brief { margin-top: 0.2rem }
  :global(.convoy) h2 { display: inline; margin-right: 0.4em; font-size: 0.95rem; line-height: 1 }
}

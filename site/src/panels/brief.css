.brief { grid-area: brief; margin: 1rem 0 0 1rem }

h1 { margin: 0 0 0.7rem; padding-bottom: 0.6rem; border-bottom: 1px solid #2b233826 }
h1 { font-size: 1rem; color: #a82f2f }
h2 { margin: 0.1rem 0 0.4rem; font-size: 1.35rem; line-height: 1.15 }
p { margin: 0 }

.caption { display: flex; justify-content: space-between; align-items: center; gap: 0.5rem }
.caption, .ballast { font-size: 0.8rem; color: var(--muted-ink) }
.ballast { margin-top: 0.3rem }

.primer {
  display: grid;
  gap: 0.35rem;
  margin: 0.8rem 0 0;
  padding: 0.7rem 0 0 1.1rem;
  border-top: 1px solid #2b233826;
}

.primer li::marker { font-weight: 700; color: #a82f2f }

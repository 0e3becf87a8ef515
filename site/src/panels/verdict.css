.verdict {
  grid-area: console;
  display: flex;
  flex-wrap: wrap;
  justify-content: center;
  align-items: center;
  align-content: center;
  gap: 0.6rem 2rem;
  padding: 0.4rem 1rem 0.9rem;
  color: var(--parchment);
  animation: arrive 0.5s;
}

h2 { margin: 0 0 0.15rem; font-size: 1.5rem; color: #ffe3a0 }
p { margin: 0 }
.score { display: grid; justify-items: center; font-size: 2.2rem }
.score small { font-size: 0.8rem; color: inherit }
.of-convoy .score { font-size: 1.4rem }
.words { font-size: 0.85rem }
.choices { display: flex; flex-wrap: wrap; justify-content: center; gap: 0.5rem }

@keyframes arrive { from { opacity: 0; translate: 0 12px } }

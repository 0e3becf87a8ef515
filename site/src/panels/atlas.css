h3 { display: flex; justify-content: space-between; align-items: baseline; margin: 0 0 0.5rem }
small { font: 0.78rem var(--font-sans); color: var(--muted-ink) }

.cards, .beyond { display: grid; grid-template-columns: repeat(4, 1fr); gap: 0.6rem }
.beyond { margin-top: 1.1rem }
.beyond > :last-child { grid-column: span 3; display: grid; grid-template-rows: auto 1fr }

.postcard {
  position: relative;
  display: grid;
  grid-template: auto 1fr auto / 100%;
  gap: 0;
  width: 100%;
  padding: 0;
  overflow: hidden;
  border-radius: 10px;
  background: #fff;
  box-shadow: 0 0 0 1px #2b233829;
  text-align: start;
  cursor: pointer;
}

.postcard:hover { box-shadow: 0 0 0 1px #2b233866, 0 3px 10px #2b233840 }
.postcard[aria-current="true"] { box-shadow: 0 0 0 2px var(--current-red) }
.postcard > svg { width: 100%; height: 3rem; background: linear-gradient(var(--sky)) }
.far { fill: var(--far) }
.near { fill: var(--turf) }

.label {
  position: absolute;
  inset: 0.4rem auto auto 0.45rem;
  padding: 0 0.45rem;
  border-radius: 1rem;
  background: var(--parchment);
  font: 700 0.8rem / 1.5 var(--font-heading);
}

.name { padding: 0.4rem 0.55rem 0; font: 700 0.85rem / 1.25 var(--font-heading) }
.earnings { display: flex; justify-content: space-between; align-items: center }
.earnings { padding: 0.2rem 0.55rem 0.45rem }

.scales { display: grid; grid-template-columns: repeat(5, 1fr); gap: 0.4rem }
.scales button, .convoys button { flex-direction: column; gap: 0.1rem; height: auto; padding: 0.6rem 0 }
.scales strong { text-transform: capitalize }

.convoys { display: grid; grid-template-columns: 1fr 1fr; gap: 0 0.6rem; margin-top: 1.1rem }
.convoys h3 { grid-column: span 2 }
.convoys [aria-current="true"] { box-shadow: 0 0 0 2px var(--current-red) }

@media (forced-colors: active) {
  [aria-current="true"] .label { background: linear-gradient(Highlight, Highlight) Canvas }
}

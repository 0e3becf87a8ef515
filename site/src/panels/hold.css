.hold {
  grid-area: hold;
  display: flex;
  flex-wrap: wrap;
  justify-content: center;
  gap: 0.3rem;
  padding: 0.45rem;
  border-radius: 13px;
  background: #00000047;
  box-shadow: inset 0 2px 6px #0006;
}

.spare {
  display: grid;
  place-items: center;
  width: var(--tile-size);
  height: calc(var(--tile-size) * 1.12);
  padding: 0;
  border-radius: 7px;
  background: var(--parchment);
  box-shadow: inset 0 -5px #cdb995;
  color: var(--ink);
  font: 700 calc(var(--tile-size) * 0.6) / 1 var(--font-heading);
  cursor: pointer;
  touch-action: none;
  user-select: none;
  transition: translate 0.1s;
}

.spare.used { background: none; box-shadow: inset 0 0 0 1px #ffffff38; color: #ffffff70 }

.lifted { opacity: 0.3 }
.spare.carried { position: fixed; margin: -1.5rem -1.35rem; rotate: -6deg; pointer-events: none }
.carried { filter: drop-shadow(0 6px 6px #0007) }

@media (hover: hover) {
  .spare:not(.used):hover { translate: 0 -3px }
}

@media (forced-colors: active) {
  .spare { border: 1px solid }
  .spare.used { border-style: dashed; color: GrayText }
}

.pad, .extras {
  position: absolute; left: 0.75rem; gap: 0.25rem; padding: 0.4rem;
  border: 1px solid var(--line); border-radius: 12px; background: rgb(14 21 38 / 0.88);
}
.pad { bottom: 0.75rem; display: grid; grid-template-columns: repeat(3, 2.75rem) }
.extras { top: 0.75rem; display: grid; grid-template-columns: repeat(2, auto) }

button { width: 2.75rem; height: 2.4rem; border-color: transparent; background: var(--raised); touch-action: manipulation }
button:hover:enabled { background: var(--line) }

.readout { grid-column: 1 / -1; display: grid; margin: 0; padding: 0 0.15rem 0.15rem; font-size: 0.85rem }
.readout strong { color: var(--nut) }
.pose { font-size: 0.75rem; color: var(--faint); font-variant-numeric: tabular-nums; white-space: nowrap }

@media (max-width: 50rem) {
  .tools { display: flex; align-items: end; gap: 0.6rem; padding: 0.4rem 0.75rem; background: var(--panel) }
  .pad, .extras { position: static; padding: 0; border: 0; background: none }
  .pad { flex: 6; grid-template-columns: repeat(6, 1fr) }
  .extras { flex: 4; grid-template-columns: repeat(4, 1fr) }
  .readout { display: flex; gap: 0.5rem; align-items: baseline }
  button { width: 100%; min-width: 0; padding: 0 }
  .pad button:nth-of-type(1), .pad button:nth-of-type(3) { order: 1 }
  .pad button:nth-of-type(4) { grid-area: 2 / 1 }
}

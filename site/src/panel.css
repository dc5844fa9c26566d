.panel {
  display: flex; flex-direction: column; gap: 1rem; min-height: 0; overflow-y: auto;
  padding: 1.25rem 1.25rem 0; background: var(--panel); border-inline-start: 1px solid var(--line);
}
.panel p, .panel h2 { margin: 0 }

header { display: grid; grid-template-columns: 1fr auto; gap: 0.2rem 0.5rem; align-items: center }
h2 { grid-column: 1; font-size: 1.45rem }
.eyebrow, .briefing { color: var(--faint) }
.eyebrow { font-size: 0.72rem; letter-spacing: 0.12em; text-transform: uppercase }
.play, .wobble { padding: 0.15rem 0.6rem; border: 1px solid var(--line); border-radius: 1rem; font-size: 0.85rem; text-align: center }
.wobble { color: var(--ice) }
.briefing { grid-column: 1 / -1; padding-top: 0.25rem; font-size: 0.92rem; line-height: 1.45 }

.nuts { display: grid; gap: 0.25rem; margin: 0; padding: 0; list-style: none }
.nuts button {
  display: flex; align-items: center; justify-content: start; gap: 0.6rem; width: 100%; padding: 0.15rem 0.6rem 0.15rem 0.4rem;
  border: 1px solid transparent; border-radius: 8px; cursor: pointer;
}
.nuts button:disabled { opacity: 1; cursor: default }
.nuts button:hover:enabled { background: var(--raised) }
.nuts button[aria-pressed=true] { background: var(--raised); border-color: var(--nut) }
.nuts svg { width: 2rem; height: 2rem; flex: none; fill: var(--nut) }
.verdict { margin-inline-start: auto; font-size: 0.88rem; font-weight: 600; color: var(--bad) }
.verdict.gripped { color: var(--good) }
.verdict.past { font-size: 0.78rem; font-weight: 400 }

.legend { font-size: 0.8rem; line-height: 1.5; color: var(--faint) }
.legend span { color: var(--text); white-space: nowrap }
.legend span::before { content: "● "; color: var(--way) }
.legend .ring, .legend .dot { --way: var(--good) }
.legend .slip::before { content: "◇ " / ""; color: var(--bad); font-weight: 700 }
.legend .ring::before { content: "↻ " / ""; font-weight: 700 }

/* In a short window the list scrolls, and the main button stays in sight. */
footer {
  position: sticky; bottom: 0; display: grid; gap: 0.75rem; margin-top: auto; padding-block: 0.25rem 1rem;
  background: var(--panel);
}

.gauge > p:first-child { display: flex; justify-content: space-between; align-items: baseline; color: var(--faint) }
.area { font-size: 1.6rem; color: var(--text); font-variant-numeric: tabular-nums }
.bar {
  position: relative; height: 0.5rem; margin-block: 0.4rem; border-radius: 0.25rem;
  background: linear-gradient(to right, var(--gold) 30%, #8f7a48 30% 65%, var(--line) 65%);
}
.gloved .bar { background: linear-gradient(to right, var(--ice) 30%, #4a7f9a 30% 65%, var(--line) 65%) }
.needle {
  position: absolute; top: -0.3rem; width: 0.5rem; height: 1.1rem; translate: -50%;
  border: 2px solid var(--panel); border-radius: 0.25rem; background: white;
}
.marks { display: grid; grid-template-columns: 30% 35%; text-align: end; font-size: 0.8rem; color: var(--faint) }
.best { display: flex; justify-content: space-between; gap: 0.5rem; font-size: 0.85rem; color: var(--faint) }

@media (max-height: 50rem) {
  .panel { gap: 0.6rem; padding-top: 0.75rem }
  .nuts { gap: 0 }
  .nuts svg { width: 1.6rem; height: 1.6rem }
  footer { gap: 0.5rem }
}

/* On a phone, a row of nuts, the figure and the main button go right under the blank. */
@media (max-width: 50rem) {
  .panel { gap: 0.4rem; padding: 0 0.75rem 1.25rem; border: 0; overflow: visible }
  .nuts { order: -2; display: flex; gap: 0.2rem }
  .nuts li { flex: 1; min-width: 0 }
  .nuts button { justify-content: center; gap: 0; padding: 0.2rem 0 }
  .nuts svg { width: 1.8rem; height: 1.8rem }
  .nuts .name, .nuts .verdict { margin: 0; font-size: 0 }
  .verdict::before { content: "✕" / ""; font-size: 0.85rem }
  .verdict.gripped::before { content: "✓" / "" }
  .verdict.past { opacity: 0.45 }
  footer { order: -1; position: static; gap: 0.3rem; padding-block: 0 0.75rem }
  .area { font-size: 1.15rem }
  .best { order: 1 }
}

/* Forced colors would drop the bar's gradient. The selected nut is colored as the open job's tab is. */
@media (forced-colors: active) {
  .nuts button[aria-pressed=true]:is(:enabled, :disabled, :hover:enabled) { background: Highlight; border-color: Highlight; color: HighlightText }
  .verdict, .verdict.gripped { color: inherit }
  .nuts svg { stroke: currentColor }
  .nuts button:disabled { border-color: ButtonText; color: ButtonText }
  .bar, .gloved .bar {
    forced-color-adjust: none; box-shadow: inset 0 0 0 1px CanvasText;
    background: linear-gradient(to right, CanvasText 30%, color-mix(in srgb, CanvasText, Canvas) 30% 65%, Canvas 65%);
  }
  .needle { border-color: Canvas; background: CanvasText }
}

.outcome { display: grid; gap: 0.2rem; align-content: center; min-height: 2.6rem }
h3, p { margin: 0 }
h3 { font-size: 1.15rem; color: var(--good) }
h3.failed { color: var(--bad) }
.advice { font-size: 0.9rem; line-height: 1.4; color: var(--faint) }
.farewell { font-size: 0.9rem }
.flaw, .farewell { color: var(--gold) }

.stars { font-size: 0.7rem; line-height: 1; color: var(--faint) }
.earned { color: var(--gold) }
.gloved .earned { color: var(--ice) }
.award { display: flex; align-items: center; justify-content: space-between }
.award .stars { font-size: 2rem }

.choices { display: flex; gap: 0.5rem }
.choices button:not(.primary) { background: var(--raised); border-color: var(--line) }
.choices button { flex: auto; height: 2.9rem; font-size: 1rem }

@media (forced-colors: active) {
  .stars, .earned, .gloved .earned { color: inherit }
}

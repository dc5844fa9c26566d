.help { width: min(50rem, 100vw - 2rem); max-width: none; background: var(--panel) }
header { display: flex; align-items: center; justify-content: space-between; gap: 1rem }
h2, h3, p, ol { margin: 0 }
.sides { display: flex; flex-wrap: wrap; gap: 1rem 2.5rem; margin-top: 1rem }
section { flex: 1 1 18rem; margin: 0; padding: 0; border: 0; line-height: 1.5 }
section > * + *, li + li { margin-top: 0.75rem }
ol { padding-inline-start: 1.25rem }
strong { color: var(--gold) }

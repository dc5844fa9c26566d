.from-link {
  display: grid; grid-template-columns: 1fr 1fr; gap: 0.4rem; padding: 0.6rem;
  border: 1px solid var(--gold); border-radius: 10px;
}
.from-link p { grid-column: 1 / -1; margin: 0; font-size: 0.85rem; color: var(--gold) }
.from-link button { height: 2.25rem; padding-inline: 0.4rem; background: var(--raised); border-color: var(--line) }

@media (max-width: 50rem) {
  .from-link { row-gap: 0.2rem; padding: 0; border: 0 }
}

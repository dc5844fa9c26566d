.app { display: grid; grid-template: auto minmax(0, 1fr) / minmax(0, 1fr); height: 100dvh; min-height: 30rem }

header {
  display: flex; flex-wrap: wrap; align-items: center; gap: 0.25rem 1rem; padding: 0.5rem 1.25rem;
  background: var(--panel); border-bottom: 1px solid var(--line);
}
h1 { margin: 0 auto 0 0; font-size: 1.2rem; white-space: nowrap }
h1 span { font-weight: 400; color: var(--faint) }

nav :global([role=tablist]) { gap: 0.25rem; border: 0; box-shadow: none }
nav :global([role=tab]) {
  display: grid; gap: 0; justify-items: center; width: 2.9rem; height: 2.6rem; margin: 0; padding: 0.15rem 0;
  border: 1px solid transparent; border-radius: 8px; box-shadow: none; line-height: 1.1;
}
nav :global([role=tab][aria-selected=true]) { background: var(--raised); border-color: var(--gold) }

.gloves { display: flex; align-items: center; gap: 0.4rem; min-height: 2.25rem; cursor: pointer }
.gloves input:checked { background-color: var(--ice) }

.workshop { display: grid; grid-template: minmax(0, 1fr) / minmax(0, 1fr) 22rem; height: 100%; margin: 0; padding: 0 }
.stage { position: relative; background: var(--space) }
.window { position: relative; height: 100%; overflow: hidden }

/* The title takes two lines, which leaves room for the switch. */
@media (max-width: 62rem) {
  header { column-gap: 0.5rem }
  h1 { font-size: 1rem; line-height: 1.1 }
  h1 span { display: block }
}

@media (max-width: 50rem) {
  .app { display: block; height: auto }
  header { gap: 0.15rem 0.5rem; padding: 0.25rem 0.75rem }
  nav { order: 1; width: 100% }
  nav :global([role=tab]) { flex: 1; min-width: 0 }
  .workshop { display: block }
  .window { height: min(100vw, max(100dvh - 24rem, 16rem)) }

  /* The blank makes room for a link's two buttons, so that the main one stays on the first screen. */
  .with-link .window { height: min(100vw, max(100dvh - 27.75rem, 13.5rem)) }
}

@media (max-width: 22rem) {
  header { column-gap: 0.25rem }
  header > :global(button) { padding-inline: 0.25rem }
  h1 { font-size: 0.9rem }
}

/* The look gives what's selected the theme's text color, so it needs the theme's background too. */
@media (forced-colors: active) {
  nav :global([role=tab][aria-selected=true]) { background: Highlight; border-color: Highlight; color: HighlightText }
}

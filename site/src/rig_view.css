.rig { position: absolute; inset: 0; width: 100%; height: 100%; user-select: none }
.rig path { stroke-linejoin: round }
.cut-edge { fill: none; stroke: #e6eefb; stroke-width: 0.1 }

.solid { fill: var(--nut); stroke: color-mix(in srgb, var(--nut) 55%, white); stroke-width: 0.08 }
.boss { fill: color-mix(in srgb, var(--nut) 68%, black) }
.thread { fill: #93a1b8; stroke: #1d2740; stroke-width: 0.3 }

.dial { fill: none; stroke: white; stroke-width: 0.07; opacity: 0.6 }
.allowed { fill: none; stroke: #17784c; stroke-width: 1.9 }
.needle { stroke: white; stroke-width: 0.14; stroke-linecap: round }

.stop { --tone: var(--good) }
.stop.late { --tone: #ff4d5e }
.jammed { fill: none; stroke: white; stroke-width: 0.07; stroke-dasharray: 0.3 0.25 }
.travel { fill: none; stroke: var(--tone); stroke-width: 0.55 }
.contact, .arrowhead { fill: var(--tone); stroke: var(--space); stroke-width: 0.14 }
.clockwise .contact { fill: var(--space); fill-opacity: 0.7; stroke: var(--tone); stroke-width: 0.32 }
.swept { fill: #ff4d5e22; stroke: #ff4d5e; stroke-width: 0.14; stroke-dasharray: 0.5 0.35 }

.caption {
  position: absolute; inset: auto 0.75rem 0.75rem; width: fit-content; margin: 0 auto; padding: 0.5rem 1rem;
  border: 1px solid var(--line); border-radius: 12px; background: rgb(14 21 38 / 0.92); text-align: center;
}

/* At any zoom, the engraved name is in the top half of the picture. */
.ruling {
  position: absolute; inset: auto 1rem 6.5rem auto; margin: 0; padding: 0.2rem 1rem;
  border: 3px solid; border-radius: 8px; background: rgb(14 21 38 / 0.92); color: var(--good); rotate: -3deg;
  font-size: clamp(1rem, 3.2vmin, 1.7rem); font-weight: 800; letter-spacing: 0.1em; text-transform: uppercase;
}
.ruling.failed { color: var(--bad) }

@media (prefers-reduced-motion: no-preference) {
  .ruling { animation: stamp 0.16s ease-out }
}
@keyframes stamp { from { scale: 1.8; opacity: 0 } }

@media (max-width: 50rem) {
  .ruling { inset: auto 0.5rem 0.6rem auto; padding: 0.1rem 0.5rem }
  .caption {
    position: static; display: grid; align-content: center; width: auto; min-height: 4.6rem;
    border: 0; border-radius: 0; background: var(--panel);
  }
}

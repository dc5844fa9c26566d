.board { position: absolute; inset: 0; width: 100%; height: 100%; user-select: none; touch-action: none; outline-offset: -3px }
.can-grab { cursor: grab }
.dragging { cursor: grabbing }

/* Machinists paint a blank blue before they mark it out. */
.marked { fill: #101d45; fill-rule: evenodd }

.outline path { stroke: var(--nut); stroke-linejoin: round; stroke-linecap: round }
.shape { fill: var(--nut); fill-opacity: 0.06; stroke-width: 0.09; stroke-opacity: 0.8 }
.walls { fill: none; stroke-width: 0.22 }
.bolt { fill: none; stroke: var(--nut); stroke-width: 0.16 }
.selected .bolt { fill: var(--nut) }
.shaft { fill: none; stroke: white; stroke-width: 0.07; stroke-dasharray: 0.2 0.15 }
.island { fill: none; stroke: var(--bad); stroke-width: 0.25 }
.hovered .shape { fill-opacity: 0.2 }
.selected .shape { fill-opacity: 0.3; stroke-width: 0.16; stroke-opacity: 1 }

.bite-mark circle { fill: var(--way); stroke: #101d45; stroke-width: 0.13 }
.ghosts path { fill: none; stroke: var(--way); stroke-width: 0.06; stroke-dasharray: 0.25 0.25; opacity: 0.7 }
.ring { fill: none; stroke: var(--nut); stroke-width: 0.1; opacity: 0.65 }
.knob circle { fill: var(--nut); stroke: #101d45; stroke-width: 0.14 }
.knob path { fill: none; stroke: #101d45; stroke-width: 0.17; stroke-linecap: round; stroke-linejoin: round }

.slipped { fill: none; stroke: var(--bad); stroke-width: 0.2; stroke-linejoin: round }
.forecast {
  position: absolute; inset: auto 0.75rem 0.75rem auto; max-width: calc(100% - 12rem); margin: 0; padding: 0.4rem 0.75rem;
  border: 1px solid; border-radius: 12px; background: rgb(14 21 38 / 0.92); color: var(--good); pointer-events: none;
}
.forecast.slips { color: var(--bad) }

@media (max-width: 50rem) {
  .forecast { inset: auto 0 0; max-width: none; padding: 0.1rem 0; border: 0; border-radius: 0; font-size: 0.75rem; text-align: center }
}

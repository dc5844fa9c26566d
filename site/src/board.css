.board { position: absolute; inset: 0; width: 100%; height: 100%; user-select: none }

/* Machinists paint a blank blue before they mark it out. */
.marked { fill: #101d45; fill-rule: evenodd }

.outline path { stroke: var(--nut); stroke-linejoin: round; stroke-linecap: round }
.shape { fill: var(--nut); fill-opacity: 0.1; stroke-width: 0.09; stroke-opacity: 0.8 }
.walls { fill: none; stroke-width: 0.22 }
.bolt { fill: var(--nut); stroke: #101d45; stroke-width: 0.12 }
.shaft { fill: none; stroke: white; stroke-width: 0.07; stroke-dasharray: 0.2 0.15 }
.island { fill: none; stroke: var(--bad); stroke-width: 0.25 }

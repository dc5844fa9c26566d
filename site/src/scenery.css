.star { fill: #dfe9ff; opacity: 0.75 }
.metal { fill-rule: evenodd }
.bevel { fill: none; stroke: #d3dded; stroke-width: 0.3; opacity: 0.7 }
.scribed { fill: none; stroke: #1d2740; stroke-width: 0.09; opacity: 0.45 }
.recess { fill: #1d2740; fill-opacity: 0.32; stroke: #1d2740; stroke-opacity: 0.35; stroke-width: 0.15 }
.engraving { font: 700 1.45px var(--font-sans); letter-spacing: 0.4px; text-anchor: middle; fill: #2b3650 }

@media (forced-colors: active) {
  .engraving { fill: black }
}

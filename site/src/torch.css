path { stroke-linejoin: round; stroke-linecap: round }
.slug { fill: #1a2c60 }
.hot, .kerf { stroke: #fff1c9; stroke-width: 0.22 }
.kerf { fill: none }
.glow { fill: none; stroke: #ff7a1a; stroke-width: 0.8; stroke-opacity: 0.75 }
.spark { stroke: #ffd98a; stroke-width: 0.14 }
.halo { fill: #ffb454; opacity: 0.45 }
.flame { fill: white }

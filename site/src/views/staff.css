svg { display: block; width: 100%; height: auto; overflow: visible }

.cursor { fill: var(--pattern); opacity: 0.2 }
.lines { stroke: #a2967f }
.clef, .rest { fill: none; stroke: currentColor; stroke-width: 2; stroke-linecap: round; stroke-linejoin: round }
.rest { stroke-width: 2.6 }

polyline { fill: none; stroke: var(--pattern); stroke-linecap: round; stroke-linejoin: round }
.shape { stroke-width: 8; opacity: 0.18 }
.source { stroke-width: 1.8; stroke-dasharray: 0.5 4.5 }

.note path { stroke: currentColor; stroke-width: 1.3 }
.note ellipse { fill: currentColor }
.rung circle { fill: var(--gold); stroke: var(--bronze) }
.missed { color: var(--red-ink) }
.missed circle { fill: #b3261e14; stroke: currentColor; stroke-width: 1.5; stroke-dasharray: 4 3 }

.mark { fill: var(--bronze) }
.stray path { stroke: var(--red-ink); stroke-width: 1.8; stroke-linecap: round }
text { fill: var(--red-ink); font: italic 12px var(--font-heading); text-anchor: middle }

@media (width < 44rem) {
  text { font-size: 15px }
}

svg { position: absolute; width: var(--margin); height: 100%; overflow: visible }
.arc { fill: none; stroke: var(--pattern); stroke-width: 2.5; vector-effect: non-scaling-stroke }

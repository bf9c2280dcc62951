svg {
  position: absolute;
  inset: 0;
  width: 100%;
  height: calc(100% + 1rem);
  mask-image: linear-gradient(transparent, #000a 15%, black 70%);
}

line, .light { color: #a9d3ff }
.odd { color: #e2b6ff }
line { stroke: currentColor; stroke-width: 2; opacity: 0.6 }
.light { fill: currentColor }
.halo { opacity: 0.2 }

.rung { fill: var(--gold); stroke: var(--gold); stroke-width: 6 }
.rung .halo { stroke-width: 16; opacity: 0.3 }

.stray .halo { display: none }
.stray .core { fill: none; stroke: #ff8f8f; stroke-width: 2; stroke-dasharray: 3 3 }

svg { display: block; width: 100%; height: auto; overflow: visible }

.robe { fill: #7c2742 }
.collar, .glove { fill: var(--cream) }
.face { fill: none; stroke: #2b1715; stroke-width: 1.6; stroke-linecap: round }
.sleeve { stroke: #9b3655; stroke-width: 17; stroke-linecap: round }
.handle { stroke: #1a1216; stroke-width: 5; stroke-linecap: round }
.bronze { fill: #c49346 }
.mouth { fill: #6e4b1c; stroke: #e2bb72; stroke-width: 1.5 }
.shine { fill: none; stroke: #fff6d8; stroke-width: 2; stroke-linecap: round; opacity: 0.6 }
.glow { fill: var(--moonlight); opacity: 0; filter: blur(6px); transition: opacity 0.4s }

.arm { transform-origin: 28px 146px; transition: transform 0.3s ease-in-out }
.ringing { position: relative; z-index: 1 }
.ringing .arm { transform: translate(-6px, -26px) rotate(14deg) scale(1.12); transition-duration: 0.05s }
.ringing .glow { opacity: 0.75; transition-duration: 0s }
.ringing .bronze { fill: #f1d08e }

.outline { fill: #f3c45c14; stroke: var(--gold); stroke-width: 1.5; stroke-dasharray: 4 5; stroke-linecap: round }
.absent .sleeve { stroke: #f3c45c26 }
.absent .bronze { fill: #ffd166 }
.absent .glow { fill: var(--gold); opacity: 0.25 }
.swung { animation: swing 0.45s ease-in }
.swung .glow { animation: flare 0.6s ease-in }

@keyframes swing { from { transform: translate(-6px, -26px) rotate(14deg) scale(1.12) } }
@keyframes flare { from { opacity: 1 } }

@media (prefers-reduced-motion: reduce) {
  .ringing .arm { transform: none }
  .swung { animation: none }
}

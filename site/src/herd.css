.herd { pointer-events: none; transition: transform 1.6s ease-in-out }
.elephant { fill: #7b7480 }
.shadow { fill: var(--ink); opacity: 0.18 }
.behind, .ear { fill: #5f5866 }
.eye { fill: #221a22 }
.trunk, .tail, .tusk { fill: none; stroke: #7b7480; stroke-linecap: round }
.trunk { stroke-width: 9 }
.tail { stroke-width: 3 }
.tusk { stroke: #fffaf0; stroke-width: 4 }
.leg { transform-box: fill-box; transform-origin: top }
.walking .leg { animation: stride 0.4s linear 4 }
.walking .behind { animation-direction: reverse }

@keyframes stride {
  25% { rotate: 16deg }
  75% { rotate: -16deg }
}

.spray {
  fill: none;
  stroke: #f0fdff;
  stroke-width: 5;
  stroke-linecap: round;
  stroke-dasharray: 1 13;
  animation: shower 0.3s linear 40, appear 0.5s 1.5s backwards;
}

@keyframes shower { to { stroke-dashoffset: -14 } }
@keyframes appear { from { opacity: 0 } }

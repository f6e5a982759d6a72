path { fill: none; stroke-linecap: round }
.dust { stroke: #fbeac0; stroke-width: 13; opacity: 0.5 }
.steps { stroke: #8a6636; stroke-width: 3.5; stroke-dasharray: 0.5 10 }
circle { fill: #fbeecb; stroke: #8a6636; stroke-width: 1.5 }
text { fill: var(--ink); font-size: 17px; font-weight: 700; text-anchor: middle; user-select: none }
.word { fill: #7d2c10; stroke: var(--paper); stroke-width: 6; stroke-linejoin: round; paint-order: stroke; font-size: 14px; pointer-events: none }
.walked .steps { stroke: #6d4526; stroke-width: 7; stroke-dasharray: 2 12 }
.chosen .dust { stroke: #fffbea; opacity: 1 }
.chosen .steps { stroke: var(--rust); stroke-width: 5 }
.chosen circle { stroke: var(--rust); stroke-width: 3 }
.hinted .steps { stroke: var(--hint); stroke-width: 7; animation: beckon 0.8s ease-in-out 8 alternate }
.hinted circle { stroke: var(--hint); stroke-width: 3 }

@keyframes beckon { to { stroke-width: 4 } }

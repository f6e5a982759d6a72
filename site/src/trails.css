path { fill: none; stroke-linecap: round }
.dust { stroke: #fbeac0; stroke-width: 13; opacity: 0.5 }
.steps { stroke: #8a6636; stroke-width: 3.5; stroke-dasharray: 0.5 10 }
circle { fill: #fbeecb; stroke: #8a6636; stroke-width: 1.5 }
text { fill: var(--ink); font-size: 17px; font-weight: 700; text-anchor: middle; user-select: none }

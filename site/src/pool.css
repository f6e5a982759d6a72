.pool { color: #12343c; text-anchor: middle; user-select: none; cursor: pointer; outline: none }
.halo { fill: #fffbea; opacity: 0; transition: opacity 0.15s }
.pool:hover .halo { opacity: 0.6 }
.pool.chosen .halo { opacity: 1; stroke: var(--rust); stroke-width: 3 }
.pool:focus-visible .halo { opacity: 1; stroke: var(--ink); stroke-width: 3 }
.mud { fill: #dcb888; stroke: #a9793f; stroke-width: 3; transition: fill 1.6s }
.cracks { fill: none; stroke: #a9793f; stroke-width: 1.2; opacity: 0.45 }
.water { fill: var(--water); stroke: #e2f6ee; stroke-width: 2.5; transition: transform 1.6s ease-in-out }
.title { fill: currentColor; font: 700 21px var(--font-heading) }
.sample { fill: currentColor; font: italic 19px var(--font-heading) }
.named { animation: surface 0.7s ease-out }
.tag { fill: var(--deep-water) }
.left { fill: white; font-size: 15px; font-weight: 600 }
.low .tag { fill: var(--rust) }
.dry { color: #5e4020 }
.dry .mud { fill: #d2a56d }
.dry .tag { fill: #7a5730 }
.river .mud { fill: #d9f5f4; stroke: white }

@keyframes surface { from { opacity: 0; scale: 0.5 } }

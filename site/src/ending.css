section { text-align: center; --gap: 0.6rem }
.stars { display: grid; grid-template-columns: repeat(3, 1fr); gap: 0.75rem; margin: 0; padding: 0; list-style: none }
li { margin: 0; color: #85704f; font-size: 0.85rem; line-height: 1.25 }
.star { display: block; width: 3rem; height: 3rem; margin: 0 auto 0.25rem; stroke-width: 1 }
.earned { color: var(--ink); font-weight: 600 }
.earned .star { fill: var(--gold); stroke: #b57d1a; animation: rise 0.6s 0.2s backwards }
li:nth-child(2) .star { animation-delay: 0.5s }
li:nth-child(3) .star { animation-delay: 0.8s }
.best { padding: 0.6rem 0.9rem; border-radius: var(--radius); background: var(--sand) }
.best p { margin: 0 }
.best strong { color: var(--rust); font: 700 1.15rem var(--font-heading) }

@keyframes rise { from { scale: 0; rotate: -90deg } }

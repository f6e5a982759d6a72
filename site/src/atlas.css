.atlas { width: min(36rem, 100vw - 1rem); max-width: none }
form { gap: 0.8rem }
.seasons { display: grid; grid-template-columns: repeat(3, 1fr); gap: 0.5rem; margin-top: 0.4rem }

.seasons button {
  display: grid;
  justify-items: center;
  align-content: start;
  gap: 0.2rem;
  padding: 0.6rem 0.4rem;
  border: 2px solid transparent;
  border-radius: var(--radius);
  background: #e2e3a8;
  text-align: center;
}

.seasons button:nth-child(2) { background: #f5dc9c }
.seasons button:nth-child(3) { background: #f0c08a }
.seasons button[aria-pressed="true"] { border-color: var(--rust) }
.seasons small { color: inherit }
b { font: 700 1rem/1.15 var(--font-heading) }
.total { font-size: 0.8rem; font-weight: 600; line-height: 1.2 }
.total span { white-space: nowrap }
svg { width: 100%; height: 3.25rem }
circle { fill: var(--deep-water) }
path { fill: none; stroke: #4aa9bd; stroke-width: 4; stroke-linecap: round }

@media (max-width: 480px) {
  .atlas { padding: 0.9rem }
  .seasons { gap: 0.3rem }
  b { font-size: 0.9rem }
  svg { height: 2.25rem }
}

/* The chosen season keeps its own background in forced colors, so it needs its own ink too. */
@media (forced-colors: active) {
  .seasons button[aria-pressed="true"] { color: var(--ink) }
}

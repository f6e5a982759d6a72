.seasons { display: grid; grid-template-columns: repeat(3, 1fr); gap: 0.5rem }

.seasons button {
  display: grid;
  justify-items: center;
  align-content: start;
  gap: 0.2rem;
  padding: 0.6rem 0.4rem;
  border: 2px solid transparent;
  border-radius: var(--radius);
  background: #e2e3a8;
  text-align: center;
}

.seasons button:nth-child(2) { background: #f5dc9c }
.seasons button:nth-child(3) { background: #f0c08a }
.seasons button[aria-pressed="true"] { border-color: var(--rust) }
.seasons small { color: inherit }
b { font: 700 1rem/1.15 var(--font-heading) }
svg { width: 100% }
circle { fill: var(--deep-water) }
path { fill: none; stroke: #4aa9bd; stroke-width: 4; stroke-linecap: round }

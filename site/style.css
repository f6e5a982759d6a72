@import "stet/look";

@palette { color: #a8431f; gray: warm }

:root {
  --font-heading: "Iowan Old Style", "Palatino Linotype", Palatino, Georgia, "Liberation Serif", serif;
  --radius: 10px;
  --ink: #38231a;
  --night: #33202a;
  --paper: #fcf4e2;
  --sand: #f3e2bd;
  --rust: #a8431f;
  --gold: #f5c65d;
  --water: #8ed3d8;
  --deep-water: #14606f;
  --hint: #6a3aa0;
  --definition-rule: 1px solid #e6d3a8;
}

body, .page, dialog { background: var(--paper); color: var(--ink) }

button:not(.primary, .ghost, .link, .plain) { background: var(--sand) }
button:not(.primary, .ghost, .link, .plain):hover { background: var(--gold) }

h2 { font: 700 1.35rem var(--font-heading); outline: none }
h3 { margin: 0; color: var(--rust); font: 700 1rem var(--font-heading); letter-spacing: 0.1em }

/* A field with its button, and the line under them that says what went wrong. */
.entry { display: flex; gap: 0.5rem }
.entry input { flex: 1; min-width: 0; background: white; font-size: 1.1rem; letter-spacing: 0.08em; text-transform: uppercase }
.entry > * { height: 2.75rem }
.mistake { color: var(--rust); overflow-wrap: anywhere }
.mistake:empty { position: absolute }

@media (prefers-reduced-motion: reduce) {
  * { animation: none !important; transition: none !important }
}

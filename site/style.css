@import "stet/look";

@palette { color: #a8431f; gray: warm }

:root {
  --font-heading: "Iowan Old Style", "Palatino Linotype", Palatino, Georgia, "Liberation Serif", serif;
  --radius: 10px;
  --ink: #38231a;
  --night: #33202a;
  --paper: #fcf4e2;
  --sand: #f3e2bd;
  --rust: #a8431f;
  --gold: #f5c65d;
  --water: #8ed3d8;
  --deep-water: #14606f;
  --hint: #6a3aa0;
}

body, .page { background: var(--paper); color: var(--ink) }

@media (prefers-reduced-motion: reduce) {
  * { animation: none !important; transition: none !important }
}

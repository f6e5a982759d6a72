ol { margin: 0; padding: 0; list-style: none }
li { margin: 0; padding: 0.55rem 0; border-top: 1px solid #e6d3a8 }
h3 { margin: 0; color: var(--rust); font: 700 1rem var(--font-heading); letter-spacing: 0.1em }
p { margin: 0; font-size: 0.88rem; line-height: 1.4 }

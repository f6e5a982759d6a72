.page { display: grid; grid-template: auto minmax(0, 1fr) / minmax(0, 1fr); height: 100dvh }

header {
  display: flex;
  align-items: center;
  gap: 0.25rem;
  padding: 0.5rem 1.25rem;
  background: var(--night);
  color: var(--paper);
}

header button { color: inherit }
header button:hover { background: #ffffff22 }
h1 { margin: 0 auto 0 0; font-size: 1.5rem; font-weight: 500; line-height: 1.1 }
h1 em { color: var(--gold); white-space: nowrap }
main { display: grid; grid-template: minmax(0, 1fr) / minmax(0, 1fr) clamp(22rem, 27vw, 27rem) }
.land { position: relative; overflow: hidden }

@media (max-width: 820px) {
  .page, main { display: block; height: auto }
  header { padding-inline: 0.75rem 0.25rem }
  h1 { font-size: 1.05rem }
  header span { position: absolute; width: 1px; overflow: hidden; clip-path: inset(50%) }
  .land { height: 42svh; min-height: 16rem }
}

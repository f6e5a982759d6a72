.stack { --gap: 0.5rem }

.choice {
  display: flex;
  align-items: center;
  gap: 0.75rem;
  width: 100%;
  padding: 0.5rem 0.75rem;
  border: 1px solid #8cc3c4;
  border-radius: var(--radius);
  background: #dcf0ea;
  color: #12343c;
  text-align: start;
}

.choice.dry { border-color: #dcc79c; background: none; color: #735a3c }
.choice:hover { border-color: currentColor }
.choice span { display: grid; flex: 1 }
.choice b { font: 700 1.1rem var(--font-heading) }
.choice small { color: inherit }
.emblem { width: 1.6rem; height: 1.6rem; flex: none }

/* Two pools run together, like a Venn diagram. */
.overlap { display: flex }

.overlap p {
  display: grid;
  place-content: center;
  justify-items: center;
  flex: 0 0 56%;
  min-height: 7rem;
  margin: 0;
  padding: 0.5rem 13%;
  border-radius: 50%;
  background: #f7d98d;
  font: 700 1.05rem/1.15 var(--font-heading);
  text-align: center;
  mix-blend-mode: multiply;
}

.overlap p + p { margin-left: -12%; background: #b0e4ee }
.footprints { display: flex; flex-wrap: wrap; gap: 0.35rem; margin: 0; padding: 0; list-style: none }

.footprints li {
  margin: 0;
  padding: 0.15rem 0.55rem;
  border-radius: 6px;
  background: var(--sand);
  font-size: 0.85rem;
  font-weight: 600;
}

@media (max-width: 820px) {
  .overlap p { min-height: 4rem; font-size: 0.95rem }
  .overlap .emblem { display: none }
}

/* Blending would multiply the names by the theme's background, which may be black. */
@media (forced-colors: active) {
  .overlap p, .overlap p + p { outline: 1px solid; background: none; mix-blend-mode: normal }
}

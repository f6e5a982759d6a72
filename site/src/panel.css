aside {
  position: relative;
  outline: none;
  display: flex;
  flex-direction: column;
  gap: 1.1rem;
  padding: 1.25rem;
  overflow-y: auto;
  background: var(--paper);
  box-shadow: 0 0 1.5rem #33202a44;
}

#hint { color: var(--hint) }
.stack { --gap: 0.75rem }
.matriarch { display: grid; grid-template-columns: 4rem 1fr; gap: 0.75rem; align-items: start }
.matriarch svg { display: block; width: 100%; border-radius: 50%; background: var(--gold) }
.matriarch b { display: block; margin-top: 0.25rem; font: 700 1.1rem var(--font-heading); text-align: center }

.matriarch p {
  padding: 0.7rem 0.9rem;
  border-radius: 4px 16px 16px;
  background: var(--sand);
  white-space: pre-line;
  font: italic 1.08rem/1.35 var(--font-heading);
}

/* A scroll is rounded to a whole pixel, which mustn't cut off an edge. */
#portrait, #remark { scroll-margin-block: 0.5px }

@media (max-width: 820px) {
  aside { gap: 0.8rem; padding: 0.8rem; box-shadow: none }
  .matriarch { grid-template-columns: 3.2rem 1fr }
  .matriarch p, .matriarch b { font-size: 0.98rem }
}

/* The ground is the color of its season's button. */
.savanna { padding: 0.5rem 0.9rem 1.1rem; border-radius: var(--radius) }
.early { background: linear-gradient(#ece6b0, #c9cd82) }
.dry { background: linear-gradient(#f8e6b4, #e8c878) }
.drought { background: linear-gradient(#f6d9ae, #e3a96d) }

.groups { display: flex; justify-content: space-between; align-items: center; margin-bottom: 0.6rem }
.groups button { color: var(--ink) }
select { width: auto; border-color: transparent; background-color: var(--paper); font: 700 1rem var(--font-heading) }
ul { display: grid; grid-template-columns: repeat(5, minmax(0, 1fr)); gap: 0.85rem 0.75rem; margin: 0; padding: 0; list-style: none }
li { margin: 0 }

.tile {
  position: relative;
  display: grid;
  place-content: center;
  justify-items: center;
  gap: 0;
  width: 100%;
  height: 3.4rem;
  padding: 0 0 0.15rem;
  border: 2px solid #a9793f;
  border-radius: 48% 52% 50% 46% / 52% 48% 54% 50%;
  background: #ecd3a6;
  color: #5e4020;
}

.crossed { background: var(--water); box-shadow: inset 0 0 0 3px #dcb888, inset 0 0 0 4.5px #e2f6ee; color: #12343c }
.tile:hover { outline: 4px solid #fffbea }
.tile[aria-current="true"] { border-color: var(--rust); outline: 2px solid var(--rust); outline-offset: 2px }
.tile:focus-visible { outline: 3px solid var(--ink); outline-offset: 2px }
b { font: 700 1.15rem/1.1 var(--font-heading) }
.tile-stars { display: flex }
.star { width: 0.9rem; height: 0.9rem; stroke-width: 1.5; opacity: 0.4 }
.won { fill: var(--gold); stroke: #7a4d08; opacity: 1 }

small {
  position: absolute;
  bottom: -0.55rem;
  left: 50%;
  translate: -50%;
  padding: 0 0.4rem;
  border-radius: 1rem;
  background: var(--rust);
  color: white;
  font-size: 0.7rem;
  font-weight: 600;
  line-height: 1.4;
  white-space: nowrap;
}

@media (max-width: 480px) {
  .savanna { padding-inline: 0.5rem }
  ul { column-gap: 0.4rem }
  .tile { height: 3.2rem }
  b { font-size: 1rem }
  .star { width: 0.75rem; height: 0.75rem }
  small { padding-inline: 0.2rem; font-size: 0.65rem }
}

@media (max-width: 355px) {
  ul { grid-template-columns: repeat(4, minmax(0, 1fr)) }
}

.scoreboard { display: grid; grid-template-columns: minmax(0, 1fr); gap: 0.3rem; margin: 0; padding: 0; list-style: none; }

li {
  display: grid;
  grid-template-columns: minmax(0, 1fr) auto;
  align-content: start;
  align-items: baseline;
  column-gap: 0.5rem;
  padding: 0.2rem 0.7rem;
  border-radius: 8px;
  background: var(--panel);
  line-height: 1.15;
}

/* The count of cards goes under a name that leaves no room for it. */
.who { display: flex; flex-wrap: wrap; align-items: baseline; column-gap: 0.5rem; }

li[aria-current="true"] { box-shadow: inset 0 0 0 1.5px var(--writer); }
strong, .score { color: var(--writer); font-size: 1.05rem; }
small { color: var(--dim); }
.last-turn { grid-column: 1 / -1; font-size: 0.75rem; }

/* Four have to fit above the desk at 1280 by 800. */
.scoreboard:has(li:nth-child(4)) :is(small, .last-turn) { font-size: 0.7rem; }

@media (max-width: 560px) {
  .scoreboard { grid-template-columns: repeat(2, minmax(0, 1fr)); }
  .scoreboard:has(li:nth-child(3):last-child) { grid-template-columns: repeat(3, minmax(0, 1fr)); }
  li { display: flex; flex-wrap: wrap; justify-content: space-between; column-gap: 0.25rem; padding-inline: 0.45rem; }
  .who { display: contents; }
  strong { font-size: 0.85rem; }
  small, .last-turn { order: 1; width: 100%; font-size: 0.7rem; }
}

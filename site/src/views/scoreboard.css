.scoreboard { display: grid; gap: 0.3rem; margin: 0; padding: 0; list-style: none; }

li {
  display: grid;
  grid-template-columns: auto 1fr auto;
  align-items: baseline;
  column-gap: 0.5rem;
  padding: 0.3rem 0.7rem;
  border-radius: 8px;
  background: var(--panel);
  line-height: 1.25;
}

li[aria-current="true"] { box-shadow: inset 0 0 0 1.5px var(--writer); }
strong, .score { color: var(--writer); font-size: 1.05rem; }
small { color: var(--dim); }
.last-turn { grid-column: 1 / -1; font-size: 0.75rem; }

@media (max-width: 560px) {
  .scoreboard { grid-template-columns: repeat(3, 1fr); }
  li { grid-template-columns: 1fr auto; align-content: start; gap: 0; padding-inline: 0.45rem; }
  .score { grid-area: 1 / 2; }
  small { grid-column: 1 / -1; font-size: 0.7rem; }
  .last-turn { font-size: 0.7rem; }
}

.piles { display: flex; flex-wrap: wrap; gap: 0.75rem 0.5rem; scroll-margin-top: 2px; }
h2 { margin-bottom: 0.4rem; }

.pile {
  display: grid;
  place-content: center;
  width: 7rem;
  height: 10rem;
  padding: 0;
  border-radius: 10px;
  text-align: center;
  white-space: normal;
}

.deck {
  gap: 0.5rem;
  border: 3px double var(--gold);
  background: repeating-conic-gradient(#8e1b5b 0 10deg, #74134a 0 20deg);
}

.deck .logo { font-size: 1.6rem; line-height: 1.1; }
small { color: var(--cream); }
.vacant { border: 1.5px dashed #fff3; color: var(--dim); font-size: 0.75rem; }

button { transition: translate 0.15s; }
button:disabled { opacity: 1; cursor: default; }
button:enabled { box-shadow: var(--invitation); }
button:enabled:hover { translate: 0 -3px; }

.outcasts { flex: 1 1 6rem; }
.outcasts > div { display: grid; grid-template-columns: repeat(auto-fill, minmax(min(100%, 11rem), 1fr)); gap: 0.4rem; }
.outcasts p { font-size: 0.75rem; color: var(--dim); }

.outcast {
  --portrait: 2.75rem;
  display: flex;
  align-items: center;
  justify-content: start;
  gap: 0.5rem;
  padding: 0.25rem;
  border-radius: 10px;
  color: inherit;
  background: var(--panel);
}

.outcast strong { font: 700 1rem/1.3 var(--font-heading); }

/* Beside the table, six have to fit above the desk at 1280 by 800. So the facts run on from the
   name, and even eight of them take three lines. */
@media (min-width: 1051px) {
  .piles { justify-content: space-between; }
  .outcasts { flex-basis: 100%; }
  .outcasts > div { gap: 5px; }
  .outcast { --portrait: 2.4rem; gap: 0.35rem; padding: 2px 3px; }
  .outcast > span { display: flex; flex-wrap: wrap; align-items: center; gap: 1px 2px; }
  .outcast strong { margin-right: 2px; font-size: 0.95rem; line-height: 0.78rem; }
  .outcast :global(.tags) { display: contents; }
  .outcast :global(.tag) { padding-inline: 0.3em; font-size: 0.65rem; line-height: 0.78rem; }
}

.masthead { display: flex; flex-wrap: wrap; align-items: center; gap: 0 1.25rem; padding: 0.4rem 1.25rem; }
h1 { font-size: 1.6rem; line-height: 1.35; }
.clock { margin-right: auto; color: var(--dim); }
.row { --gap: 0; }

/* The buttons close up, and then lose a word, so that they don't cost the table another line. */
@media (max-width: 820px) {
  .row { flex: 1 1 auto; max-width: 22rem; }
  button.small { flex: 1 1 auto; min-width: 1.6rem; padding-inline: 0.15rem; }
}

@media (max-width: 339px), (560px <= width <= 820px) {
  .organ { position: absolute; width: 1px; overflow: hidden; clip-path: inset(50%); }
}

@media (max-width: 700px) {
  .masthead { justify-content: center; gap: 0 0.75rem; padding-inline: 0.5rem; }
  h1 { font-size: 1.25rem; }
  .clock { margin: 0; font-size: 0.75rem; }
}

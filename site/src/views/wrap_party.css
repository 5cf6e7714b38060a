.wrap-party {
  display: grid;
  grid-template-columns: 21rem minmax(0, 56rem);
  align-items: start;
  justify-content: center;
  gap: 1.75rem;
  padding: 0.5rem 1.25rem 2rem;
  outline: none;
  scroll-margin-top: 6rem;
}

aside { display: grid; grid-template-columns: minmax(0, 1fr); align-content: start; gap: 0.75rem; }
aside :global(:is(table, thead, tr, th, td)) { border-color: #fff3; background: none; font-size: 1rem; }
aside :global(:is(th, td)) { padding-inline: 0.2rem; }
aside :global(th) { font-size: 0.8rem; }
aside :global(td:last-child) { font-weight: 700; color: var(--gold); }
.reading { display: grid; gap: 0.5rem; }
.note { font-size: 0.85rem; text-align: center; color: var(--dim); }
.award { display: grid; justify-items: center; gap: 0.5rem; text-align: center; }
.award svg { width: 14rem; filter: drop-shadow(0 0 28px #f3cd7a66); }
.award circle { animation: arrive 1.6s ease-out; }
.award h2 { font-size: 1.75rem; line-height: 1.2; }

@media (max-width: 900px) {
  .wrap-party { grid-template-columns: minmax(0, 1fr); padding-inline: 0.75rem; }
}

/* The column sticks by its foot, so one that's taller than the window scrolls until that shows.
   A shorter one is stretched to the window's height, which holds it at the top. */
@media (width > 900px) {
  aside {
    position: sticky;
    bottom: 0;
    align-self: end;
    min-height: min(100% + 2rem, 100dvh - 1rem);
    margin-bottom: -2rem;
    padding-bottom: 1rem;
  }
}

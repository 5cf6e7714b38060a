.wrap-party {
  display: grid;
  grid-template-columns: 21rem minmax(0, 56rem);
  align-items: start;
  justify-content: center;
  gap: 1.75rem;
  padding: 0.5rem 1.25rem 2rem;
  outline: none;
  scroll-margin-top: 6rem;
}

aside { position: sticky; top: 1rem; display: grid; grid-template-columns: minmax(0, 1fr); gap: 0.75rem; }
aside :global(:is(table, thead, tr, th, td)) { border-color: #fff3; background: none; font-size: 1rem; }
aside :global(:is(th, td)) { padding-inline: 0.2rem; }
aside :global(th) { font-size: 0.8rem; }
aside :global(td:last-child) { font-weight: 700; color: var(--gold); }
.reading { display: grid; gap: 0.5rem; }
.note { font-size: 0.85rem; text-align: center; color: var(--dim); }
.award { display: grid; justify-items: center; gap: 0.5rem; text-align: center; }
.award svg { width: 14rem; filter: drop-shadow(0 0 28px #f3cd7a66); }
.award circle { animation: arrive 1.6s ease-out; }
.award h2 { font-size: 1.75rem; line-height: 1.2; }

@media (max-width: 900px) {
  .wrap-party { grid-template-columns: minmax(0, 1fr); padding-inline: 0.75rem; }
  aside { position: static; }
}

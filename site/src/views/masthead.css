.masthead { display: flex; flex-wrap: wrap; align-items: center; gap: 0 1.25rem; padding: 0.4rem 1.25rem; }
h1 { font-size: 1.6rem; line-height: 1.35; }
.clock { margin-right: auto; color: var(--dim); }
.row { --gap: 0; }

@media (max-width: 700px) {
  .masthead { justify-content: center; gap: 0 0.75rem; padding-inline: 0.5rem; }
  h1 { font-size: 1.25rem; }
  .clock { margin: 0; font-size: 0.75rem; }
}

.help { width: 46rem; max-width: calc(100vw - 1.5rem); text-align: start; }
.help :global(:is(table, thead, tr, th, td)) { border-color: #fff2; background: #32122e; }
dl { display: grid; grid-template-columns: auto 1fr; align-items: baseline; gap: 0.7rem 1.25rem; margin: 0; }
dt { font: italic 700 1.1rem var(--font-heading); color: var(--gold); }
dd { margin: 0; }

@media (max-width: 560px) {
  dl { grid-template-columns: 1fr; gap: 0.25rem; }
}

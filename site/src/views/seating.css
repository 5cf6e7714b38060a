.seating { width: 30rem; max-width: calc(100vw - 1.5rem); text-align: start; }
ol { display: grid; gap: 0.5rem; margin: 0; padding: 0; list-style: none; outline: none; }
li { display: grid; grid-template-columns: 1.6rem 6.75rem minmax(0, 1fr) auto; align-items: center; gap: 0.5rem; }
b { border-radius: 50%; line-height: 1.6rem; text-align: center; color: var(--ink); background: var(--writer); }
input, select { width: 100%; min-width: 0; }
small { line-height: 1.2; color: var(--dim); }
.problem { padding: 0.35rem 0.75rem; border-radius: 8px; overflow-wrap: anywhere; color: #fff; background: var(--bad); }
.add { margin-inline-end: auto; }

@media (max-width: 430px) {
  .seating { --spacing: 3px; }
  li { grid-template-columns: 1.6rem 5.75rem minmax(0, 1fr) auto; gap: 0.25rem; }
}

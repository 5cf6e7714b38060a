.title {
  display: grid;
  place-content: center;
  justify-items: center;
  gap: 1rem;
  min-height: 100dvh;
  padding: 1.5rem 1rem;
  text-align: center;
}

h1 { font-size: clamp(3rem, 8vw, 5.75rem); line-height: 1.3; }
.pitch { max-width: 42rem; font: 1.25rem/1.45 var(--font-heading); }

ul {
  display: grid;
  grid-template-columns: repeat(6, minmax(0, 8.25rem));
  gap: 1rem 1.5rem;
  margin: 1rem 0 0;
  padding: 0;
  list-style: none;
  --portrait-radius: 50% 50% 10px 10px;
}

li { display: grid; align-content: start; line-height: 1.3; }
li :global(.portrait) { margin-bottom: 0.5rem; box-shadow: 0 0 0 2px var(--gold), 0 8px 24px #0008; }
small { color: var(--dim); }

@media (max-width: 700px) {
  ul { grid-template-columns: repeat(3, minmax(0, 8rem)); }
}

/* The top holds still as a history unfolds. Only the list scrolls, so Close is always in view. */
.whos-who[open] {
  display: flex;
  flex-direction: column;
  width: 60rem;
  max-width: calc(100vw - 1rem);
  max-height: calc(100dvh - 1rem);
  margin-block: 0.5rem auto;
  padding: 0;
  text-align: start;
}

header { display: flex; flex-wrap: nowrap; align-items: center; justify-content: space-between; margin: 0; padding: 0.5rem 0.75rem; }
header h2 { font-size: clamp(1.1rem, 5vw, 1.5rem); }
h2, h3, p { margin: 0; }

.cast { margin: 0; padding: 0.25rem 0.75rem 0.5rem; overflow-y: auto; overscroll-behavior: contain; list-style: none; outline-offset: -2px; }

.member {
  position: relative;
  display: grid;
  grid-template-columns: 3.75rem minmax(0, 1fr);
  align-items: center;
  gap: 0.4rem 0.75rem;
  margin: 0 0 0.25rem;
  padding: 0.5rem;
  border-radius: 10px;
  background: var(--panel);
}

.member > :global(:is(.tags, .uneventful, details)) { grid-column: 1 / -1; }
.member :global(.tag) { font-size: 0.82rem; }
h3 { font: 700 1.1rem/1.25 var(--font-heading); }
.role, .place, .uneventful, summary { font-size: 0.85rem; line-height: 1.3; }
.role, .place, .uneventful { color: var(--dim); }
.place { font-weight: 700; }
[data-place="hand"] .place { color: var(--good); }
[data-place="on_set"] .place { color: var(--gold); }
[data-place="discards"] .place { color: #ffb0bf; }
details { margin: 0; padding: 0; border: 0; }
summary { min-height: 2rem; padding-block: 0; }
ol { margin: 0.25rem 0; padding-inline-start: 1.75rem; font: 1rem/1.35 var(--font-heading); }

@media (min-width: 540px) {
  .member { grid-template-columns: 3.75rem 13rem minmax(0, 1fr); }
  .member > :global(.tags) { grid-column: auto; }
}

/* Each entry is one row, and its history unfolds beneath it. */
@media (min-width: 800px) {
  .member { grid-template-columns: 3rem 19rem minmax(0, 1fr) 9.5rem; row-gap: 0; padding: 0.25rem 0.75rem 0.25rem 0.25rem; }
  .billing { display: grid; grid-template-columns: 10.5rem 1fr; align-items: center; }
  .place { grid-area: 1 / 2 / 3; }
  .member > .uneventful { grid-column: auto; }
  summary { position: absolute; inset: 0.25rem 0.75rem auto auto; width: 9.5rem; height: 3rem; }
  ol { padding-inline-start: 3.75rem; }
}

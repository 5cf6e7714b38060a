.desk {
  z-index: 2;
  border-top: 1px solid #f3cd7a66;
  background: #180819;
  box-shadow: 0 -8px 24px #0006;
  outline: none;
}

.bar {
  display: flex;
  align-items: center;
  gap: 0.4rem 1rem;
  max-width: 77rem;
  min-height: 3.25rem;
  margin-inline: auto;
  padding: 0.5rem 1.25rem 0;
}

.steps { display: flex; gap: 2px; margin: 0; padding: 0; list-style: decimal inside; }
.steps li { padding: 0.15rem 0.6rem; border-radius: 1rem; font-size: 0.75rem; color: var(--dim); white-space: nowrap; }
.steps li[aria-current="true"] { color: var(--ink); background: var(--cream); font-weight: 700; }
.prompt { flex: 1; font: 1.1rem/1.2 var(--font-heading); }
.pass { max-width: 60vw; height: auto; }

.face-down {
  display: grid;
  place-content: center;
  justify-items: center;
  gap: 0.5rem;
  min-height: 11.75rem;
  font: italic 1.1rem var(--font-heading);
  color: var(--dim);
}

.face-down :global(svg) { font-size: 2rem; }

@media (max-width: 700px), (max-height: 700px) {
  .face-down { zoom: 0.86; }
}

/* A short window needs the room for the table. */
@media (height < 560px) {
  .face-down { grid-auto-flow: column; align-items: center; min-height: 0; padding-bottom: 0.5rem; }
  .face-down :global(svg) { font-size: 1rem; }
}

@media (min-height: 560px) {
  .desk { position: sticky; bottom: 0; }
}

/* In a shorter window it hides much of the table, so it stays only while nothing else can move the
   game on. In the very shortest it would hide all of it. */
@media (min-height: 260px) {
  .desk.needed { position: sticky; bottom: 0; }
}

@media (max-width: 800px) {
  .bar { gap: 0.5rem; padding-inline: 0.75rem; }
  .steps { display: none; }
  .prompt { font-size: 0.92rem; }
  .row { --gap: 0.25rem; flex-direction: column; align-items: stretch; }
  button { padding-inline: 0.5rem; font-size: 0.8rem; }
}

.storylines { display: grid; gap: 0.4rem; }

.storyline {
  --portrait: 4rem;
  position: relative;
  display: grid;
  grid-template: auto 1fr / auto minmax(0, 1fr) auto;
  gap: 0.25rem 0.65rem;
  padding: 0.4rem;
  border-radius: 12px;
  background: color-mix(in srgb, var(--writer, #fff) 11%, transparent);
  animation: arrive 0.4s;
}

.storyline > :global(.portrait) { grid-row: 1 / 3; }
.wrapped { background: #0005; }
.lead { display: flex; flex-wrap: wrap; align-items: center; gap: 0 0.5rem; }
h3 { font: 700 1.2rem/1.4 var(--font-heading); }

.scenes {
  display: flex;
  flex-wrap: wrap;
  grid-column: 2;
  align-content: center;
  gap: 4px;
  margin: 0;
  padding: 0;
  list-style: none;
}

.scene {
  --emblem: 1.4rem;
  display: flex;
  align-items: center;
  gap: 4px;
  padding: 3px 7px 3px 3px;
  border-radius: 6px;
  font: 700 0.82rem/1 var(--font-heading);
  color: var(--ink);
  background: var(--cream);
  animation: arrive 0.5s;
}

.worth {
  display: grid;
  grid-area: 1 / 3 / 3;
  place-content: center;
  min-width: 4.25rem;
  max-width: 9.5rem;
  padding-inline: 0.25rem;
  border-radius: 8px;
  font-size: 0.72rem;
  line-height: 1.2;
  text-align: center;
  color: var(--ink);
  background: var(--writer, var(--dim));
  animation: change-hands 0.6s;
}

.worth b { font-size: 1.25rem; }

@keyframes change-hands { from { scale: 1.3; rotate: -8deg; } }

/* This button covers its whole storyline. */
.choose { position: absolute; z-index: 1; inset: 0; width: 100%; height: 100%; border-radius: inherit; background: none; }
.storyline:has(.choose):hover { background: #fff3; }
.choose.inviting { box-shadow: var(--invitation); }
.choose[aria-pressed="true"] { box-shadow: 0 0 0 3px var(--gold); }

.idle, .fate { font: italic 0.95rem var(--font-heading); color: var(--dim); }

.reminders {
  display: grid;
  grid-template-columns: repeat(3, 1fr);
  gap: 1rem;
  margin: 0.25rem 0 0;
  padding: 1.25rem 1rem;
  border: 1.5px dashed #fff3;
  border-radius: 12px;
  list-style: none;
  font-size: 0.85rem;
  text-align: center;
  color: var(--dim);
}

.reminders b { display: block; font: italic 700 1.35rem var(--font-heading); color: var(--gold); }

@media (max-width: 700px) {
  .storyline { --portrait: 3rem; }
  .storyline > :global(.portrait), .worth { grid-row: 1; }
  .scenes { grid-column: 1 / -1; }
  .reminders { display: none; }
}

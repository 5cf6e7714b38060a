.studio { display: flex; flex: 1; flex-direction: column; }

.floor {
  display: grid;
  flex: 1;
  grid-template-columns: clamp(18rem, 25vw, 26rem) minmax(0, 1fr) clamp(14.5rem, 21.5vw, 17rem);
  align-content: start;
  align-items: start;
  gap: 1.25rem;
  width: min(100%, 105rem);
  margin-inline: auto;
  padding: 0 1.25rem 0.75rem;
}

.booth { display: grid; gap: 0.6rem; }

/* The television makes room for a fourth seat. */
@media (min-width: 1051px) and (max-height: 1079px) {
  .booth:has(:global(.scoreboard li:nth-child(4))) :global(.screen) { --portrait: 26%; --emblem: 13%; aspect-ratio: 3.3; }
  .booth:has(:global(.scoreboard li:nth-child(4))) :global(.caption) { min-height: 5.2rem; font-size: 0.88rem; }
}

@media (max-width: 1050px) {
  .floor { grid-template-columns: minmax(0, 1fr); gap: 0.75rem; padding-inline: 0.75rem; }
  .booth { grid-template-columns: repeat(auto-fit, minmax(17rem, 1fr)); align-items: start; }
}

/* The desk covers the foot of the window, so whatever gets the focus is scrolled clear of it. */
@media (min-height: 560px) {
  .floor :global(:is(button, [tabindex])) { scroll-margin-block: 1rem 17rem; }
}

@media (260px <= height < 560px) {
  .studio:has(:global(.desk.needed)) .floor :global(:is(button, [tabindex])) { scroll-margin-block: 0 14rem; }
}

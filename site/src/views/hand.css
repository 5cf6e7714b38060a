.hand {
  display: flex;
  justify-content: safe center;
  gap: 0.5rem;
  min-height: 11.75rem;
  margin: 0;
  padding: 1rem 1rem 0.75rem;
  overflow-x: auto;
  list-style: none;
}

button { position: relative; display: block; padding: 0; border-radius: 10px; transition: translate 0.15s; }
button:disabled { opacity: 1; cursor: default; }
button:enabled:hover { translate: 0 -4px; }
button.inviting { box-shadow: var(--invitation); }
button:enabled[aria-pressed="true"] { translate: 0 -6px; box-shadow: 0 0 0 3px var(--gold); }
.discarding button { box-shadow: 0 0 0 2px #ff7d96; }

/* The cards that won't fit are dimmed, but can still be clicked to find out why. */
.drafting button[aria-pressed="false"]:not(.inviting) { filter: brightness(0.68); }

.flag {
  position: absolute;
  top: -0.6rem;
  right: 0.3rem;
  padding: 0 0.45rem;
  border-radius: 1rem;
  font: 700 0.68rem/1.5 var(--font-sans);
  color: var(--ink);
  background: var(--gold);
  box-shadow: 0 1px 3px #0008;
  animation: arrive 0.3s;
}

.flag.new { color: #fff; background: #c2306f; }

@media (max-width: 700px), (max-height: 700px) {
  .hand { zoom: 0.86; }
}

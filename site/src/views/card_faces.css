.playing-card {
  position: relative;
  display: flex;
  flex: none;
  flex-direction: column;
  align-items: center;
  gap: 3px;
  width: 7rem;
  height: 10rem;
  padding: 6px;
  border-radius: 10px;
  color: var(--ink);
  background: var(--cream);
  box-shadow: 0 3px 10px #0008;
  text-align: center;
  white-space: normal;
}

strong { font: 700 0.95rem/1.05 var(--font-heading); }

.event {
  --emblem: 2.75rem;
  padding-top: 9px;
  background: linear-gradient(color-mix(in srgb, var(--hue) 24%, var(--cream)) 2rem, var(--cream) 0);
}

.event strong { margin-block: auto; }
.points { position: absolute; inset: 7px auto auto 7px; font: 700 1.05rem/1 var(--font-sans); }
.points small { font-size: 0.65rem; color: inherit; }
.terms { display: grid; gap: 2px; width: 100%; font: 0.67rem/1.2 var(--font-sans); }
.term { display: flex; align-items: center; justify-content: space-between; }

.character { --portrait-radius: 6px; background: linear-gradient(#fbe7b4, #e9bf68); }

/* A character with many facts wears them over their portrait. */
.character strong { order: -1; }
.character :global(.tags) { position: absolute; inset: auto 4px 5px; min-height: 2rem; place-content: center; }

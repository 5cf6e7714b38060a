@import "stet/look";

@palette { color: #c2306f }

/* These are shared by every screen. A view's own styles are in the sheet beside it. */
:root {
  --font-heading: "Iowan Old Style", "Palatino Linotype", Palatino, Georgia, "Liberation Serif", serif;
  --gold: #f3cd7a;
  --cream: #fdf5e6;
  --ink: #2a1622;
  --dim: #d3b4c8;
  --panel: #ffffff0f;
  --good: #6fe3b0;
  --bad: #b81436;
  --invitation: 0 0 0 2px var(--good), 0 0 14px #6fe3b066;
}

@media (min-width: 1700px) and (min-height: 900px) {
  html { font-size: 125%; }
}

.page {
  display: flex;
  flex-direction: column;
  min-height: 100dvh;
  color: var(--cream);
  background: radial-gradient(ellipse at 50% 0, #6b1846, #35102f 55%, #1c0a1e) fixed #1c0a1e;
}

/* The look gives text margins, but these screens are spaced by gaps. */
:where(:is(h1, h2, h3, p):not(dialog *)) { margin: 0; }

dialog { color: var(--cream); background: #32122e; border: 1px solid #f3cd7a55; }
dialog h2 { font: italic 700 1.5rem/1.2 var(--font-heading); color: var(--gold); }

.logo {
  padding-inline: 0.1em;
  font-family: var(--font-heading);
  font-style: italic;
  font-weight: 700;
  color: transparent;
  background: linear-gradient(#fff6dc 25%, var(--gold) 55%, #d1923a) text;
  filter: drop-shadow(0 2px 0 #0007);
}

.kicker {
  font: 700 0.72rem/1.4 var(--font-sans);
  letter-spacing: 0.14em;
  text-transform: uppercase;
  color: var(--gold);
}

:where(button:not(.plain, .ghost, .primary, .danger, [role="tab"], th *)) { background: #ffffff1f; }
:where(button:not(.plain, .ghost, .primary, .danger, [role="tab"], th *):hover) { background: #fff3; }
button.primary { color: var(--ink); background: var(--gold); border-color: transparent; font-weight: 700; }
button.primary:hover:enabled { background: #ffe3a3; }
button.large { height: auto; padding: 0.75rem 2rem; border-radius: 2rem; font-size: 1.1rem; }
:focus-visible { outline: 2px solid #fff; outline-offset: 2px; }

[data-writer="0"] { --writer: var(--gold); }
[data-writer="1"] { --writer: #ff9ec4; }
[data-writer="2"] { --writer: #8fd0ff; }
[data-writer="3"] { --writer: #b9e769; }

/* A name is shown as it was typed, and breaks only if it has no line wide enough. */
:is(.scoreboard, .owner, .writer, .prompt, button.pass, .face-down, .award) { white-space: pre-wrap; overflow-wrap: anywhere; }

@keyframes arrive { from { opacity: 0; translate: 0 0.75rem; } }

@media (prefers-reduced-motion: reduce) {
  *, ::before, ::after { animation: none !important; transition: none !important; }
}

.hue-dead { --hue: #38303f; }
.hue-missing { --hue: #1f6f9c; }
.hue-coma { --hue: #0d7a72; }
.hue-jailed { --hue: #b04f0c; }
.hue-amnesia { --hue: #7b4fd0; }
.hue-secret { --hue: #4048b0; }
.hue-rich { --hue: #3b7a1f; }
.hue-grudge { --hue: #bf2424; }
.hue-twin { --hue: #8e2a9c; }
.hue-in_love { --hue: #c92670; }
.hue-married { --hue: #8f6a08; }

.emblem {
  display: grid;
  flex: none;
  place-items: center;
  width: var(--emblem, 2rem);
  aspect-ratio: 1;
  border-radius: 50%;
  color: #fff;
  background: var(--hue);
}

.emblem svg { width: 58%; height: auto; }

.tags { display: flex; flex-wrap: wrap; gap: 3px; }

.tag {
  padding: 0 0.4em;
  border-radius: 4px;
  font: 700 0.69rem/1.45 var(--font-sans);
  white-space: nowrap;
  color: color-mix(in srgb, var(--hue) 80%, black);
  background: color-mix(in srgb, var(--hue) 18%, white);
}

.tag.sidelined { color: #fff; background: var(--hue); box-shadow: inset 0 0 0 1px #fff6; }

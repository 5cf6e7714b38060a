@import "stet/look";

@palette { color: #c2306f }

/* These are shared by every screen. A view's own styles are in the sheet beside it. */
:root {
  --font-heading: "Iowan Old Style", "Palatino Linotype", Palatino, Georgia, "Liberation Serif", serif;
  --gold: #f3cd7a;
  --cream: #fdf5e6;
  --ink: #2a1622;
  --dim: #d3b4c8;
  --panel: #ffffff0f;
  --good: #6fe3b0;
  --bad: #b81436;
}

.page {
  min-height: 100dvh;
  color: var(--cream);
  background: radial-gradient(ellipse at 50% 0, #6b1846, #35102f 55%, #1c0a1e) fixed #1c0a1e;
}

dialog { color: var(--cream); background: #32122e; border: 1px solid #f3cd7a55; }

.logo {
  padding-inline: 0.1em;
  font-family: var(--font-heading);
  font-style: italic;
  font-weight: 700;
  color: transparent;
  background: linear-gradient(#fff6dc 25%, var(--gold) 55%, #d1923a) text;
  filter: drop-shadow(0 2px 0 #0007);
}

.kicker {
  font: 700 0.72rem/1.4 var(--font-sans);
  letter-spacing: 0.14em;
  text-transform: uppercase;
  color: var(--gold);
}

button.primary { color: var(--ink); background: var(--gold); border-color: transparent; font-weight: 700; }
button.primary:hover:enabled { background: #ffe3a3; }
button.large { height: auto; padding: 0.75rem 2rem; border-radius: 2rem; font-size: 1.1rem; }
:focus-visible { outline: 2px solid #fff; outline-offset: 2px; }

@media (prefers-reduced-motion: reduce) {
  *, ::before, ::after { animation: none !important; transition: none !important; }
}

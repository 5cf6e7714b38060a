.makeover { display: flex; align-items: center; justify-content: center; gap: 1.25rem; font-size: 2rem; color: var(--gold); }
.makeover > :global(:first-child) { rotate: -4deg; }
.makeover > :global(:last-child) { rotate: 4deg; animation: turn-over 0.7s; }
.canceled { text-decoration: line-through 2px #ff7d96; }
.biography { max-height: 7rem; margin: 0.25rem 0 0; overflow-y: auto; font: 0.95rem/1.35 var(--font-heading); }

@keyframes turn-over { from { transform: rotateY(90deg); } }

.refusal {
  display: inline-block;
  padding: 0.35rem 0.75rem;
  border-radius: 8px;
  color: #fff;
  background: var(--bad);
  animation: shudder 0.3s;
}

.summary b { color: var(--gold); }
.outcome { display: flex; flex-wrap: wrap; gap: 0 0.4rem; margin-top: 2px; font: 0.75rem/1.35 var(--font-sans); color: var(--dim); }

@keyframes shudder {
  25% { translate: -5px; }
  75% { translate: 5px; }
}

.digest {
  padding: clamp(1rem, 3vw, 2.25rem);
  border-top: 10px solid #c2306f;
  border-radius: 6px;
  font: 1.05rem/1.4 var(--font-heading);
  color: var(--ink);
  background: var(--cream);
  box-shadow: 0 12px 40px #0009;
  animation: arrive 0.5s;
}

header, footer { display: grid; justify-items: center; gap: 0.5rem; text-align: center; }
header { margin-bottom: 1.25rem; padding-bottom: 1rem; border-bottom: 3px double; }
footer { margin-top: 0.5rem; padding-top: 1rem; border-top: 3px double; }
.kicker { color: #a31c57; }
h2 { font: italic 700 clamp(1.9rem, 4vw, 3rem)/1.1 var(--font-heading); }
.story { columns: 2 19rem; column-gap: 2rem; column-rule: 1px solid #2a162222; }
.passage { --portrait: 3.9rem; display: flow-root; break-inside: avoid; padding-bottom: 0.9rem; }
.passage :global(.portrait) { float: left; margin: 0.25rem 0.7rem 0 0; }
.backstage { font-style: italic; color: #7d2a55; }
.lull { padding-bottom: 1rem; text-align: center; }
.cliffhangers { font-size: 1.3rem; font-style: italic; text-wrap: balance; }
button { font-family: var(--font-sans); color: var(--cream); background: var(--ink); }

.auditions { display: grid; grid-template-columns: repeat(auto-fill, minmax(6.25rem, 1fr)); gap: 0.75rem; margin-block: 1rem; }
.audition { display: grid; align-content: start; gap: 0.25rem; padding: 0.35rem; border-radius: 12px; text-align: center; white-space: normal; }
.audition:enabled { box-shadow: var(--invitation); }
.audition:enabled:hover { background: #fff2; }
.audition:disabled { opacity: 1; }
.audition:disabled :global(.portrait) { opacity: 0.45; }
small { line-height: 1.25; color: #ffb0bf; }

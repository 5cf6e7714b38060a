.writer { font-size: 0.9rem; color: var(--writer); }

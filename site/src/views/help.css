.help { width: 38rem; max-width: calc(100vw - 1.5rem); }
.legend { display: grid; grid-template-columns: auto 1fr; gap: 0.5rem 1rem; }
dt { color: var(--brass); font-weight: 700; }
dd { margin: 0; }

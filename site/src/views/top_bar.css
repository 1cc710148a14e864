header { display: flex; align-items: center; gap: 0.2rem 1rem; padding: 0.45rem 1rem; border-bottom: 1px solid var(--border); }
h1 { margin: 0; font-size: 1.45rem; color: var(--brass); white-space: nowrap; }
.score { margin-inline: auto; }
.tools { display: flex; }

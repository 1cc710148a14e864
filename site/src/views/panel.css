.panel { display: flex; flex-direction: column; gap: 0.8rem; padding: 0.9rem 1.1rem; overflow-y: auto; border-left: 1px solid var(--border); }
.settings { display: grid; gap: 0.4rem; }
.shove { flex: none; min-height: 3rem; font-size: 1.15rem; font-weight: 700; }

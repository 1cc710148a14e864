.report { min-height: calc(1.8rem + var(--lines) * 1.5rem); }
p, ol { margin: 0; padding: 0; }
.headline { margin-bottom: 0.25rem; font-weight: 700; }
.muted, li { font-size: 0.85rem; }
li { display: flex; align-items: center; justify-content: space-between; min-height: 1.5rem; margin: 0; border-top: 1px solid var(--border); }
li span { color: var(--muted-foreground); font-variant-numeric: tabular-nums; }

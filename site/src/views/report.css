p, ol { margin: 0; padding: 0; }
.headline { margin-bottom: 0.25rem; font-weight: 700; }
.muted, li { font-size: 0.85rem; }
li { display: flex; justify-content: space-between; margin: 0; padding: 0.1rem 0; border-top: 1px solid var(--border); }
li span { color: var(--muted-foreground); font-variant-numeric: tabular-nums; }

.ballasts { container-type: inline-size; display: grid; gap: 0.2rem; }
h3 { margin: 0 0 0.1rem; }

/* panel.css has the rest of a choice's look. */
.choice {
  grid-template-columns: 3rem 2.8rem 1fr;
  gap: 0.1rem 0.3rem;
  padding: 0.35rem 0.6rem;
  border: 1px solid var(--border);
}
small { color: var(--muted-foreground); white-space: nowrap; }

.strip { width: 100%; height: 0.8rem; overflow: visible; background: var(--untried); }
.divider { stroke: #fff; stroke-width: 0.6; }
.cut { stroke: var(--outline); stroke-width: 0.4; }
.cursor { fill: #fff; stroke: var(--outline); stroke-width: 0.4; paint-order: stroke; }

@container (max-width: 14rem) {
  .choice { grid-template-columns: 1fr auto; }
  .strip { grid-column: 1 / -1; height: 0.5rem; }
}

@media (forced-colors: active) {
  small { color: inherit; }
  .divider { stroke: currentColor; }
}

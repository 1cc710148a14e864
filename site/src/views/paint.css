.stripes { stroke: var(--outline); }

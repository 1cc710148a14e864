.game { display: grid; grid-template: auto minmax(0, 1fr) / minmax(0, 1fr); height: 100dvh; }
header { display: flex; align-items: center; gap: 0.5rem; padding: 0.5rem 1rem; border-bottom: 1px solid var(--border); }
h1 { margin: 0; font-size: 1.4rem; color: var(--brass); white-space: nowrap; }
main { display: grid; grid-template: minmax(0, 1fr) / minmax(0, 1fr) 21rem; }
.stage { position: relative; overflow: hidden; }

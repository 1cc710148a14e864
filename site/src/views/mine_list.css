.mine-list { width: 50rem; max-width: calc(100vw - 1.5rem); }
.mines { display: grid; grid-template-columns: repeat(auto-fill, minmax(clamp(6rem, 45%, 10rem), 1fr)); gap: 0.6rem; }
.mine { display: grid; grid-template-columns: 100%; gap: 0.1rem; padding: 0.6rem; border: 1px solid var(--border); border-radius: var(--radius); background: var(--background); text-align: start; }
.mine:hover, .mine.current { border-color: var(--brass); }
small { color: var(--muted-foreground); }

.recent:empty { display: none; }
h3 { margin-bottom: 0; }
.ways-in { display: flex; flex-wrap: wrap; align-items: center; gap: 0.6rem 1.4rem; }

svg { width: 100%; height: 5rem; }
path { fill: none; stroke: #8a7783; stroke-width: 1.5; vector-effect: non-scaling-stroke; }
circle { fill: color-mix(in srgb, currentColor 35%, black); }
circle.lit { fill: currentColor; }

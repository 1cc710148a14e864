text { text-anchor: middle; dominant-baseline: central; font-weight: 700; }
.label { font-size: 19px; stroke: #21141e; stroke-width: 5; stroke-linejoin: round; paint-order: stroke; }

.post { stroke: #7c5330; stroke-width: 4; }
.blade { fill: var(--brass); transition: rotate 0.3s cubic-bezier(0.2, 2.4, 0.5, 0.8); }
.blade.tripped { fill: #fff; }
.pivot { fill: var(--brass); stroke: #150e16; stroke-width: 2; }
.arrow { fill: var(--brass); stroke: #150e16; stroke-width: 2; stroke-linejoin: round; }
.sign text { fill: #21141e; font-size: 22px; }
.sign circle { fill: #fbefd8; stroke: #d9822b; stroke-width: 4; }
.sign rect { fill: #ffd23f; stroke: #21141e; stroke-width: 3; }

.heap { fill: #6d6478; transition: scale 0.2s; }
.heap.scooped { scale: 0.8 0.15; }
.nuggets, .ore { fill: #f4cd7a; }

.buffer { fill: none; stroke: #a8713c; stroke-width: 6; stroke-linejoin: round; }
.glow { fill: currentColor; opacity: 0; transition: opacity 0.8s; }
.crystals { fill: currentColor; opacity: 0.22; transition: opacity 0.8s; }
.chamber .label { fill: #e9dcd6; }
.gem { opacity: 0.6; scale: 0.8; }
.visited .glow { opacity: 0.1; }
.visited .crystals { opacity: 1; }
.visited .label { fill: color-mix(in srgb, currentColor 65%, white); }
.visited .gem { opacity: 1; scale: 1.1; transition: scale 0.7s cubic-bezier(0.2, 6, 0.4, 0.6); }

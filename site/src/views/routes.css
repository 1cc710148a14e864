.ribbon { fill: none; stroke: currentColor; stroke-linejoin: round; opacity: 0.3; transition: opacity 0.15s; animation: appear 0.5s; }
.ribbon.chosen { opacity: 0.9; }
.thread { stroke: #fff; stroke-width: 3; stroke-linecap: round; stroke-dasharray: 0.1 11; }
.stall { stroke-width: 5; stroke-linecap: round; }
.chosen .stall { stroke: #fff; }

.speed-tag rect { fill: #b9d8ee; stroke: #21141e; stroke-width: 2; }
.speed-tag.fast rect { fill: var(--brass); }
.speed-tag text { fill: #21141e; font-size: 19px; font-weight: 700; text-anchor: middle; dominant-baseline: central; }

@keyframes appear { from { opacity: 0; } }

.spring { fill: none; stroke: var(--brass); stroke-width: 3; stroke-linejoin: round; }
.timber { fill: none; stroke: #a8713c; stroke-width: 9; stroke-linejoin: round; }
.steel { stroke: #c4bcc5; stroke-width: 3.5; stroke-linecap: round; }

.wheel { fill: #2a2230; stroke: #d9d2dc; stroke-width: 2; }
.sand { fill: #e3c58f; stroke: #9c7d4b; }
.iron { fill: #9fb0c6; stroke: #46516a; }
.beam { fill: #ffe9a8; opacity: 0.11; }
.sparks { stroke: #ffd98a; stroke-width: 2; stroke-linecap: round; }
.waiting { animation: haul-back 0.4s; }

.gauge { fill: #fff6e4; stroke: #21141e; stroke-width: 2; }
.reading { fill: #21141e; font-size: 18px; font-weight: 700; font-variant-numeric: tabular-nums; text-anchor: middle; dominant-baseline: central; }

@keyframes haul-back { from { opacity: 0; } }

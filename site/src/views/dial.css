.dial { container-type: inline-size; position: relative; border-radius: var(--radius); }
.dial:has(input:focus-visible) { outline: 2px solid var(--ring); }
.face { display: block; width: 100%; cursor: pointer; touch-action: none; user-select: none; }
.nudges { position: relative; display: flex; gap: 0.5rem; width: fit-content; margin: -11% auto 0; }
.nudges button { border-radius: 50%; touch-action: manipulation; }

/* The buttons no longer fit between the dial's ends. */
@container (width < 10.5rem) {
  .nudges { margin-top: 0; }
}

.notch { stroke-width: 5.8; }
.untried { stroke: var(--untried); }
.colored { stroke: currentColor; animation: light-up 0.25s backwards; }
.striped { stroke-dasharray: 6.5 5.25; }
.divider { stroke: #fff; stroke-width: 2; }
.casing { stroke: var(--outline); stroke-width: 4.4; }
.bracket { fill: none; stroke: currentColor; stroke-width: 3.5; stroke-linecap: round; }
.needle { fill: #fff6e4; stroke: var(--outline); stroke-width: 2; }

text { text-anchor: middle; dominant-baseline: central; fill: var(--muted-foreground); }
.numeral { font-size: 11px; }
.caption { font-size: 11px; letter-spacing: 0.06em; }
.speed { font-size: 13px; letter-spacing: 0; }
.strength { fill: var(--foreground); font-size: 46px; font-weight: 700; }

/* A theme doesn't reach into a drawing. The needle is just its tip here, so it hides no numeral. */
@media (forced-colors: active) {
  text, .strength { fill: CanvasText; }
  .needle { d: path("M98-8v16L124 0Z"); fill: CanvasText; stroke: Canvas; }
}

@keyframes light-up { from { stroke: var(--untried); } }

.star { fill: #fff; opacity: 0.7; }
.moon { fill: #fdf0cf; }
.far-hills { fill: #553a68; }
.pine { fill: #1b2436; }
.mountain { fill: #6a4a45; stroke: #8d6654; stroke-width: 5; stroke-linejoin: round; }
.stratum { fill: #1d1230; opacity: 0.17; }
.pebbles { fill: #ffd9b0; opacity: 0.06; }
.walls { fill: none; stroke: #2c1c24; stroke-width: 15; stroke-linejoin: round; opacity: 0.6; }
.hollows { fill: #150e16; stroke: #150e16; stroke-width: 2; }
.portal { fill: none; stroke: #a8713c; stroke-width: 8; }
.sleepers { fill: none; stroke: #86572f; stroke-width: 7; stroke-dasharray: 6 8; }
.rails { fill: none; stroke: #a59ca6; stroke-width: 3; stroke-linecap: round; stroke-linejoin: round; }

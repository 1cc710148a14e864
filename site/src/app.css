.game { display: grid; grid-template: auto minmax(0, 1fr) / minmax(0, 1fr); height: 100dvh; }
main { display: grid; grid-template: minmax(0, 1fr) / minmax(0, 1fr) 21rem; }
.stage { display: grid; grid-template: minmax(0, 1fr) auto / minmax(0, 1fr); }
.viewport { position: relative; overflow: hidden; }

// Small drawings that the map and the controls share.
import ../jewels { Color }
import ../rules/band { Band }

// Whatever is inside can use this color as `currentColor`.
pub view Tinted(tint: Color, children: view(), ...g) {
  <g style.color="hsl({tint.hue} {tint.saturation}% {tint.lightness}%)" ...>children()</g>
}

// A range laid out flat in the current color, 6 high and with a unit for each notch. A stall has
// three stripes, as its notches do on the dial.
pub view RangeBar(band: Band) {
  width = band.high - band.low + 1

  <rect x={band.low} width={width} height="6" fill="currentColor"/>
  if band.ends_in_stall() {
    <path class="stripes" stroke-width="1.1" d="M{band.low} 1.8h{width}M{band.low} 4.2h{width}"/>
  }
}

// This is drawn round the origin, in the current color.
pub view GemShape() {
  <path
    fill="currentColor"
    stroke="#150e16"
    stroke-width="4"
    paint-order="stroke"
    d="M-10-13h20l8 10L0 17-18-3Z"
  />
  <path fill="#fff" opacity="0.45" d="M-10-13h10L-7-3h-11ZM0-13l7 10H-7Z"/>
  <path fill="#000" opacity="0.25" d="M7-3h11L0 17Z"/>
}

// Small drawings that the map and the controls share.
import ../jewels { Color }

// Whatever is inside can use this color as `currentColor`.
pub view Tinted(tint: Color, children: view(), ...g) {
  <g style.color="hsl({tint.hue} {tint.saturation}% {tint.lightness}%)" ...>children()</g>
}

// This is drawn round the origin, in the current color.
pub view GemShape() {
  <path
    fill="currentColor"
    stroke="#150e16"
    stroke-width="4"
    paint-order="stroke"
    d="M-10-13h20l8 10L0 17-18-3Z"
  />
  <path fill="#fff" opacity="0.45" d="M-10-13h10L-7-3h-11ZM0-13l7 10H-7Z"/>
  <path fill="#000" opacity="0.25" d="M7-3h11L0 17Z"/>
}

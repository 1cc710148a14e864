// The strength dial, colored with the ranges that have been found for the chosen ballast.
import icons { Icon }
import ../game
import ../jewels { route_color }
import ../rules/cart { Launch, notches }
import ../shapes/dial_face { angle_of, center, notch_mark }
import ../shapes/point { Point }
import ./paint { Tinted }

pub view Dial() {
  live strength: Int = game.launch.strength

  <div class="dial">
    // The keyboard and screen readers get a plain slider, which the drawing follows.
    <input
      id="strength"
      class="sr-only"
      type="range"
      aria-label="Strength"
      min="1"
      max={notches}
      value={@strength}
      on.input={game.set_strength(value)}
    />
    <Face/>
    <div class="nudges">
      <button class="icon" aria-label="Weaker" on.click={game.nudge_strength(-1)}>
        <Icon name={icons.minus}/>
      </button>
      <button class="icon" aria-label="Stronger" on.click={game.nudge_strength(1)}>
        <Icon name={icons.plus}/>
      </button>
    </div>
  </div>
}

fn point_on_face(event: PointerEvent) -> Point {
  scale = dial_face.width / event.width
  Point(event.x * scale, event.y * scale)
}

view Face() {
  var held_by: Int? = none

  fn turn(event: PointerEvent) {
    if @held_by == event.id { game.set_strength(dial_face.notch_at(point_on_face(event))) }
  }

  <svg
    class="face"
    viewBox="0 0 {dial_face.width} {dial_face.height}"
    aria-hidden="true"
    on.pointerdown={
      if event.button == 0 and not dial_face.is_in_hub(point_on_face(event)) { @held_by = event.id }
      turn(event)
    }
    on.pointermove={turn(event)}
    on.pointerup={@held_by = none}
    on.pointercancel={@held_by = none}
  >
    <Notches/>
    for notch in [1, 10, 20, 30, 40, 50, 60] {
      at = center.toward(angle_of(F64(notch)), 87.0)
      <text class="numeral" x={at.x} y={at.y}>"{notch}"</text>
    }
    <g transform="translate({center.svg()})">
      <path
        class="needle"
        transform="rotate({angle_of(F64(game.launch.strength)).to_degrees()})"
        d="M66-7a7 7 0 0 0 0 14L120 0Z"
      />
      <text class="caption" y="-40">"STRENGTH"</text>
      <text class="strength" y="-10">"{game.launch.strength}"</text>
      <text class="caption speed" y="21">{game.unit.words(game.launch.cart().speed)}</text>
    </g>
  </svg>
}

view Notches() {
  live ballast = game.launch.ballast

  for strength in 1..=notches {
    if not game.book.knows(Launch { strength, ballast: @ballast }) {
      <path class="notch untried" data-notch={strength} d={notch_mark(strength)}/>
    }
  }
  for band in game.book.bands_for(@ballast) key band.low {
    <Tinted tint={route_color(band.route, game.book)}>
      for notch in band.low..=band.high {
        <path
          class="notch colored"
          class.striped={band.ends_in_stall()}
          data-notch={notch}
          style.animation-delay="{(notch - band.low) * 18}ms"
          d={notch_mark(notch)}
        />
      }
      if band.has(game.launch) {
        <path class="bracket" d={dial_face.bracket(band.low, band.high)}/>
      }
    </Tinted>
  }
  for notch in game.book.dividers(@ballast) {
    <g class="divider" data-after={notch}>
      <path class="casing" d={dial_face.divider(notch)}/>
      <path d={dial_face.divider(notch)}/>
    </g>
  }
}

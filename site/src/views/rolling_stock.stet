// The cart, and the spring that shoves it.
import ../rules/cart { Ballast, Launch }
import ../shapes/point { Point, line_through, mix }
import ../shapes/ride { Pose }
import ../units { Unit }

const wheel_radius = 6.5

pub view Launcher(at: Point, launch: Launch, is_loaded: Bool) {
  live drawn_back = if is_loaded { 0.7 * F64(launch.strength) } else { 0.0 }
  live plunger = -29.0 - @drawn_back

  <g transform="translate({at.svg()})">
    <path class="spring" d={coils(-96.0, @plunger)}/>
    <path class="timber" d="M0 6H-100V-40M-100-26l-20 34"/>
    <path class="steel" d="M0 0H-96M{@plunger}-35v26"/>
    if is_loaded {
      <g class="waiting" transform="translate({-@drawn_back} 0)">
        <Wagon ballast={launch.ballast} ore={0} rolled={-@drawn_back}/>
      </g>
    }
  </g>
}

fn coils(from: F64, to: F64) -> Text {
  line_through(
    List.filled_by(
      12,
      i => Point(mix(from, to, F64(i) / 11.0), if i % 2 == 0 { -31.0 } else { -13.0 }),
    )
  )
}

pub view RollingCart(pose: Pose, ballast: Ballast, unit: Unit) {
  <g class="rolling" transform="translate({pose.at.svg()})">
    <g transform="rotate({pose.angle.to_degrees()})">
      <path class="beam" d="M27-27L120-52Q132-24 120 0Z"/>
      <path class="beam" d="M27-27L80-41Q87-25 80-12Z"/>
      if pose.kmh() > 25 and not pose.is_airborne {
        <path
          class="sparks"
          transform="translate(-18 -1) scale({0.5 + pose.at.noise()})"
          d="M-3-1l-12-3M-6-6l-9-8M-20-3l-8-1M-19-10l-6-3"
        />
      }
      <Wagon ballast={ballast} ore={pose.weight - ballast.weight} rolled={pose.at.x}/>
    </g>
    <rect class="gauge" x="-84" y="-112" width="168" height="30" rx="15"/>
    <text class="reading" y="-97">"{pose.reading(unit)} {unit.label} · {pose.weight} kg"</text>
  </g>
}

// The origin is on the rail, between the wheels.
view Wagon(ballast: Ballast, ore: Int, rolled: F64) {
  if ore > 0 {
    <g transform="translate(0 -34) scale(1 {min(0.8 + F64(ore) / 300.0, 1.6)})">
      <path fill="#7d7389" d="M-23 0l6-10 8-1 6-7 9 2 4 6 8 2 5 8Z"/>
      <path fill="#f4cd7a" d="M-15-5l3-5 4 2-1 4ZM-3-11l3-5 5 3-3 4ZM9-4l3-5 5 3-3 4Z"/>
    </g>
  }
  match ballast {
    :empty => {}
    :sand => <path class="sand" d="M-21-34c-3-13 23-13 20 0ZM1-34c-3-13 23-13 20 0Z"/>
    :iron => <path class="iron" d="M-21-34l3-9h14l3 9ZM1-34l3-9h14l3 9ZM-10-43l3-8H7l3 8Z"/>
  }
  <path fill="#d6553a" d="M-25-34h50l-6 25h-38Z"/>
  <path fill="#a63a2b" d="M-12-34h4v25h-4ZM8-34h4v25H8ZM-20-14h40l-1 5h-38Z"/>
  <rect fill="#f08a5d" x="-27" y="-37" width="54" height="6" rx="2"/>
  <circle fill="#ffe9a8" cx="25" cy="-26" r="4"/>
  for axle in [-13, 13] {
    <g
      class="wheel"
      transform="translate({axle} -8) rotate({(rolled / wheel_radius).to_degrees()})"
    >
      <circle r={wheel_radius}/>
      <path d="M-6 0H6M0-6V6"/>
    </g>
  }
}

// The parts of the map that never change: the sky, the rock, the tunnels and the rails.
import ../rules/maze { Maze }
import ../shapes/point { Point }
import ../shapes/rock { overhang }
import ../shapes/track { all_rails }

pub view Scenery(maze: Maze) {
  <Sky maze={maze}/>
  <Mountain maze={maze}/>
  <Tunnels maze={maze}/>
}

view Sky(maze: Maze) {
  live horizon = rock.entrance(maze).y

  <linearGradient id="dusk" gradientUnits="userSpaceOnUse" x2="0" y1="-120" y2={@horizon}>
    <stop offset="0" stop-color="#141a3c"/>
    <stop offset="0.55" stop-color="#4b3a72"/>
    <stop offset="0.85" stop-color="#c9667a"/>
    <stop offset="1" stop-color="#f7ad6b"/>
  </linearGradient>
  <rect x={-overhang} y={-overhang} width="3400" height={overhang + @horizon} fill="url(#dusk)"/>
  for i in 0..90 {
    star =
      Point(1900.0 * Point(F64(i), 5.0).noise() - 250.0, 520.0 * Point(F64(i), 6.0).noise() - 320.0)
    <circle class="star" cx={star.x} cy={star.y} r={0.6 + 1.2 * star.noise()}/>
  }
  <path class="moon" d="M92 34a26 26 0 1 0 28 34a22 22 0 0 1-28-34Z"/>
  <path
    class="far-hills"
    transform="translate(0 {@horizon})"
    d="M-900 1l160-70 130 40 150-66 140 70 110-44 120 36 110-50 70 44 60-30 140 70Z"
  />
}

view Mountain(maze: Maze) {
  live size = rock.map_size(maze)
  live outline = rock.mountain(maze)

  for i, root in rock.skyline(maze).filter(at => at.noise() > 0.5) key i {
    <path
      class="pine"
      transform="translate({root.svg()}) scale({0.1 + root.noise()})"
      d="M-2 12V-4h-13l9-14h-6l8-13h-4l8-15 8 15h-4l8 13h-6l9 14H2V12Z"
    />
  }
  <clipPath id="mountain"><path d={@outline}/></clipPath>
  <path class="mountain" d={@outline}/>
  <g clip-path="url(#mountain)">
    for layer in 1..=7 {
      <path class="stratum" d={rock.stratum(70.0 + 130.0 * F64(layer), @size)}/>
    }
    <path class="pebbles" d={rock.pebbles(@size)}/>
  </g>
}

view Tunnels(maze: Maze) {
  live hollows = rock.hollows(maze).join("")
  live rails = all_rails(maze)

  // The dark is drawn over the walls, which hides them wherever two hollows meet.
  <g clip-path="url(#mountain)">
    <path class="walls" d={@hollows}/>
    <path class="hollows" d={@hollows}/>
  </g>
  <path
    class="portal"
    transform="translate({rock.entrance(maze).svg()})"
    d="M-2 6V-62M-16-62h44M-2-44l16-18"
  />
  <path class="sleepers" d={@rails} transform="translate(0 4)"/>
  <path class="rails" d={@rails}/>
}

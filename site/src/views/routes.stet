// The known routes, drawn on the map in the dial's colors.
import math { pi }
import ../jewels { route_color }
import ../rules/band { Band }
import ../rules/cart { Launch }
import ../rules/logbook { Logbook }
import ../rules/maze { Maze, Run }
import ../shapes/point { line_through }
import ../shapes/ride { Ride }
import ../shapes/track { position }
import ../units { Unit }
import ./paint { Tinted }

// Each notch has a thin lane above the rails, so the ribbons set off side by side in the dial's
// order, and peel apart at the forks.
const lane_width = 0.55

pub view Ribbons(book: Logbook, launch: Launch) {
  for band in book.bands_for(launch.ballast) key "{band.ballast.name} {band.low}" {
    <Tinted tint={route_color(band.route, book)}>
      <Ribbon
        band={band}
        maze={book.mine.maze}
        chosen={if band.has(launch) { launch } else { none }}
      />
    </Tinted>
  }
}

// While the dial is on one of its notches, a ribbon jumps and stalls just where that cart does.
view Ribbon(band: Band, maze: Maze, chosen: Launch?) {
  live is_chosen = chosen is not none
  live ride = Ride(chosen.map(launch => maze.run(launch)) else band.middle_run(maze), maze)
  live lift = 4.0 + lane_width * F64(band.low + band.high) / 2.0
  live points = @ride.poses.map(pose => pose.at.toward(pose.angle - pi / 2.0, @lift))

  <g class="ribbon" class.chosen={@is_chosen}>
    <path
      class="lane"
      d={line_through(@points)}
      stroke-width={max(6.0, lane_width * F64(band.high - band.low + 1))}
    />
    if @is_chosen { <path class="thread" d={line_through(@points)}/> }
    if band.ends_in_stall() and @points.last() is some(end) {
      <path class="stall" d="M{end.svg()}m-8-8l16 16m0-16l-16 16"/>
    }
  </g>
}

// The speed that the cart has at each sign goes under the track there.
pub view SpeedTags(run: Run, maze: Maze, unit: Unit) {
  for i, leg in run.route key leg.from {
    place = maze.places[leg.from]
    split = place.feature.split() else continue
    speed = unit.reading(run.carts[i].speed, threshold: split.threshold)
    <g
      class="speed-tag"
      class.fast={leg.to == split.fast}
      transform="translate({position(place).shifted(-20.0, 29.0).svg()})"
    >
      <rect x="-43" y="-14" width="86" height="28" rx="14"/>
      <text>
        "{speed} {if leg.to == split.fast { "≥" } else { "<" }} {unit.sign(split.threshold)}"
      </text>
    </g>
  }
}

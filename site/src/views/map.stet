// The picture of the mine.
import extra/zoomable { Zoomable }
import ../game
import ../shapes/rock
import ../shapes/track { position }
import ./fixtures { Fixtures }
import ./rolling_stock { Launcher, RollingCart }
import ./routes { Ribbons, SpeedTags }
import ./scenery { Scenery }

pub view MineMap() {
  live maze = game.mine.maze
  live size = rock.map_size(@maze)

  <Zoomable label="Map" most={4.0} fills={true}>
    <svg class="map" viewBox="0 0 {@size.x} {@size.y}" role="img" aria-label="The mine">
      <g key={game.level.name}>
        <Scenery maze={@maze}/>
        <Ribbons book={game.book} launch={game.launch}/>
        <Fixtures mine={game.mine} visited={game.lit_chambers} ridden={game.legs_begun}/>
        if game.shown_run is some(run) { <SpeedTags run={run} maze={@maze}/> }
        <Launcher
          at={position(@maze.places[0])}
          launch={game.launch}
          is_loaded={game.ride is none}
        />
        if game.pose is some(pose) { <RollingCart pose={pose} ballast={game.launch.ballast}/> }
      </g>
    </svg>
  </Zoomable>
}

// The picture of the mine.
import extra/zoomable { Zoomable }
import ../rules/mine { Mine }
import ../shapes/rock
import ./fixtures { Fixtures }
import ./scenery { Scenery }

pub view MineMap(mine: Mine) {
  live size = rock.map_size(mine.maze)

  <Zoomable label="Map" most={4.0} fills={true}>
    <svg class="map" viewBox="0 0 {@size.x} {@size.y}" role="img" aria-label="The mine">
      <Scenery maze={mine.maze}/>
      <Fixtures mine={mine} visited={[]}/>
    </svg>
  </Zoomable>
}

// The picture of the mine.
import extra/zoomable { Zoom, Zoomable }
import ../game
import ../shapes/rock
import ../shapes/track { position }
import ./fixtures { Fixtures }
import ./rolling_stock { Launcher, RollingCart }
import ./routes { Ribbons, SpeedTags }
import ./scenery { Scenery }

const phone_width = 480
const close_up_width = 560.0

pub view MineMap() {
  live maze = game.mine.maze
  live size = rock.map_size(@maze)

  var zoom = Zoom()

  // A view that's zoomed in follows the cart. A phone is too small to watch a ride any other way,
  // so there the view moves in by itself.
  task follow_cart {
    restart on game.pose

    (width, height) = Window.size()
    is_phone = min(width, height) < phone_width
    match game.pose {
      some(pose) => {
        scale = if is_phone { @size.x / close_up_width } else { @zoom.scale }
        if scale > 1.0 {
          @zoom = Zoom(scale: scale, x: pose.at.x / @size.x, y: (pose.at.y - 40.0) / @size.y)
        }
      }
      none => if is_phone { @zoom = Zoom() }
    }
  }

  // While it's zoomed in, the arrow keys pan the map, and mustn't turn the dial as well.
  <Zoomable
    label="Map"
    most={4.0}
    fills={true}
    zoom={edit @zoom}
    on.keydown={
      if @zoom.scale > 1.0 and event.key.starts_with("Arrow") { event.stop_propagation() }
    }
  >
    <svg
      class="map"
      viewBox="0 0 {@size.x} {@size.y}"
      style.width="min(100cqw, {100.0 * @size.x / @size.y}cqh)"
      role="img"
      aria-label="The mine"
    >
      <Scenery maze={@maze}/>
      <Ribbons book={game.book} launch={game.launch}/>
      <Fixtures
        mine={game.mine}
        visited={game.lit_chambers}
        ridden={game.legs_begun}
        unit={game.unit}
      />
      if game.shown_run is some(run) { <SpeedTags run={run} maze={@maze} unit={game.unit}/> }
      <Launcher at={position(@maze.places[0])} launch={game.launch} is_loaded={game.ride is none}/>
      if game.pose is some(pose) {
        <RollingCart pose={pose} ballast={game.launch.ballast} unit={game.unit}/>
      }
    </svg>
  </Zoomable>
}

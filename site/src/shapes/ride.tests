import ../code { Code, MineSize }
import ../levels { Level }
import ../rules/cart { all_launches }
import ../wild { dig_wild }

fn mazes() -> List<Maze> {
  wild =
    MineSize.all.flat_map(size => List.filled_by(20, i => dig_wild(Code { size, number: i + 1 })))
  (Level.all.map(level => level.mine()) + wild).map(mine => mine.maze)
}

test "every ride passes through its route's places, at the speeds that the rules used" {
  for maze in mazes() {
    for launch in all_launches() {
      ride = Ride(maze.run(launch), maze)
      for i, leg in ride.run.route {
        pose = ride.poses.first_where(pose => pose.legs_done == i) else panic("a leg was skipped")
        place = maze.places[leg.from]
        expect pose.at == (if place.feature is :gap(_) { lip(place) } else { position(place) })
        expect pose.is_airborne == (place.feature is :gap(_))
        expect pose.kmh == ride.run.carts[i].kmh() and pose.weight == ride.run.carts[i].weight
      }
    }
  }
}

test "every ride moves smoothly, and ends in its chamber or stalled short of the next place" {
  for maze in mazes() {
    for launch in all_launches() {
      ride = Ride(maze.run(launch), maze)
      for i in 1..ride.poses.size {
        (before, after) = (ride.poses[i - 1], ride.poses[i])
        expect after.seconds > before.seconds and after.at.x > before.at.x
        expect (after.at.y - before.at.y).abs() < 60.0
      }

      (leg, end) = (ride.run.route[ride.run.route.size - 1], ride.pose_at(15.0))
      goal = position(maze.places[leg.to])
      expect not end.is_airborne
      expect if leg.is_stall { end.kmh == 0 and end.at.x < goal.x - 25.0 } else { end.at == goal }
    }
  }
}

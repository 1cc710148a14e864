import ../code { Code, MineSize }
import ../levels { Level }
import ../rules/cart { all_launches }
import ../wild { dig_wild }
import ./point { eased }

fn mazes() -> List<Maze> {
  wild =
    MineSize.all.flat_map(size => List.filled_by(20, i => dig_wild(Code { size, number: i + 1 })))
  (Level.all.map(level => level.mine()) + wild).map(mine => mine.maze)
}

test "every ride passes through its route's places, at the speeds that the rules used" {
  for maze in mazes() {
    for launch in all_launches() {
      ride = Ride(maze.run(launch), maze)
      for i, leg in ride.run.route {
        pose = ride.poses.first_where(pose => pose.legs_done == i) else panic("a leg was skipped")
        place = maze.places[leg.from]
        expect pose.at == (if place.feature is :gap(_) { lip(place) } else { position(place) })
        expect pose.is_airborne == (place.feature is :gap(_))
        expect pose.step == 0 and pose.meter.leaving.speed == ride.run.carts[i].speed
        expect pose.weight == ride.run.carts[i].weight
      }
    }
  }
}

test "every ride moves smoothly, and ends in its chamber or stalled short of the next place" {
  for maze in mazes() {
    for launch in all_launches() {
      ride = Ride(maze.run(launch), maze)
      for i in 1..ride.poses.size {
        (before, after) = (ride.poses[i - 1], ride.poses[i])
        expect after.seconds > before.seconds and after.at.x > before.at.x
        expect (after.at.y - before.at.y).abs() < 60.0
      }

      (leg, end) = (ride.run.route[ride.run.route.size - 1], ride.pose_at(15.0))
      goal = position(maze.places[leg.to])
      expect not end.is_airborne
      expect if leg.is_stall { end.kmh() == 0 and end.at.x < goal.x - 25.0 } else { end.at == goal }
    }
  }
}

test "in km/h, the speedometer eases between the whole speeds at the ends of each leg" {
  for maze in mazes() {
    for launch in all_launches() {
      ride = Ride(maze.run(launch), maze)
      for i, leg in ride.run.route {
        (from, to, cart) = (maze.places[leg.from], maze.places[leg.to], ride.run.carts[i])
        end = cart.coast(to.x - from.x, to.y - from.y)?.kmh() else 0
        for step in 0..24 {
          pose = ride.poses[24 * i + step]
          kmh = mix(F64(cart.kmh()), F64(end), eased(F64(step) / 24.0)).round()
          expect F64(pose.reading(:kmh)) == kmh
        }
      }
    }
  }
}

test "as a cart gets to a sign and leaves it, its speedometer goes by that sign" {
  for maze in mazes() {
    for launch in all_launches() {
      ride = Ride(maze.run(launch), maze)
      for i, leg in ride.run.route {
        split = maze.places[leg.from].feature.split() else continue
        for pose in ride.poses[24 * i - 1..24 * i + 2] {
          expect (pose.reading(:mph) >= Unit.mph.sign(split.threshold)) == (leg.to == split.fast)
        }
      }
    }
  }
}

test "from each place's number, the speedometer moves only toward the one that it arrives with" {
  unit = each(Unit.kmh, Unit.mph)
  for maze in mazes() {
    for launch in all_launches() {
      ride = Ride(maze.run(launch), maze)
      for i, leg in ride.run.route {
        (from, to, cart) = (maze.places[leg.from], maze.places[leg.to], ride.run.carts[i])
        speed_there = cart.coast(to.x - from.x, to.y - from.y)?.speed else 0
        arrives_with = unit.reading(speed_there, threshold: to.feature.split()?.threshold)
        var shown = unit.reading(cart.speed, threshold: from.feature.split()?.threshold)
        expect ride.poses[24 * i].reading(unit) == shown
        for pose in ride.poses[24 * i..24 * i + 24] {
          expect min(shown, arrives_with) <= pose.reading(unit) <= max(shown, arrives_with)
          shown = pose.reading(unit)
        }

        if i == ride.run.route.size - 1 { expect ride.last_pose().reading(unit) == arrives_with }
      }
    }
  }
}

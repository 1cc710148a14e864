// The things that stand along the tracks: forks, gaps, ore and chambers.
import ../jewels { Jewel, jewel_in }
import ../rules/maze { Leg, Maze, Split }
import ../rules/mine { Mine }
import ../shapes/track { Track, position }
import ../units { Unit }
import ./paint { GemShape, Tinted }

pub view Fixtures(mine: Mine, visited: [Int], ridden: [Leg], unit: Unit) {
  for at, place in mine.maze.places key at {
    taken = ridden.first_where(leg => leg.from == at)?.to
    <g transform="translate({position(place).svg()})">
      match place.feature {
        :rail(_) => {}
        :ore(weight, _) => <Heap weight={weight} is_scooped={taken is not none}/>
        :fork(split) => <Fork
          maze={mine.maze}
          at={at}
          split={split}
          unit={unit}
          is_tripped={taken == split.fast}
        />
        :gap(split) => <GapSign split={split} unit={unit}/>
        :chamber(next) => {
          jewel = jewel_in(at, mine) else panic("every chamber has a gem")
          <Chamber jewel={jewel} is_dead_end={next is none} is_visited={visited.has(at)}/>
        }
      }
    </g>
  }
}

view Fork(maze: Maze, at: Int, split: Split, unit: Unit, is_tripped: Bool) {
  live fast = Track(maze, at, split.fast)
  live open = Track(maze, at, if is_tripped { split.fast } else { split.slow })

  // The arrows lie on the rails themselves, so they can't be taken for the other branch's.
  for along in [58.0, 72.0, 86.0] key along.to_fixed(0) {
    x = @fast.start.x + along
    <path
      class="arrow"
      transform="translate({along} {@fast.at(x).y - @fast.start.y}) rotate({@fast.angle_at(x).to_degrees()})"
      d="M-8-9h8l9 11-9 11h-8l9-11Z"
    />
  }
  <path class="post" d="M0 0V-50"/>
  <path
    class="blade"
    class.tripped={is_tripped}
    style.rotate="{@open.angle_at(@open.start.x + 18.0)}rad"
    d="M0-4L42 0 0 4Z"
  />
  <circle class="pivot" r="6"/>
  <g class="sign fork" transform="translate(0 -64)">
    <circle r="21"/>
    <text>"{unit.sign(split.threshold)}"</text>
  </g>
}

view GapSign(split: Split, unit: Unit) {
  <path class="post" d="M-22-2V-50"/>
  <g class="sign gap" transform="translate(-22 -66)">
    <rect x="-19" y="-19" width="38" height="38" rx="5" transform="rotate(45)"/>
    <text>"{unit.sign(split.threshold)}"</text>
  </g>
}

view Heap(weight: Int, is_scooped: Bool) {
  <g transform="scale({0.75 + F64(weight) / 250.0})">
    <g class="heap" class.scooped={is_scooped}>
      <path d="M-27-1l7-11 7-1 6-11 9-3 9 8 2 7 8 2 6 9Z"/>
      <path
        class="nuggets"
        d="M-17-4l3-6 5 2-1 5ZM-5-16l4-6 5 4-3 5ZM6-5l4-6 6 4-4 4ZM-4-4l2-5 4 2-1 4Z"
      />
    </g>
  </g>
  <text class="label ore" y="29">"+{weight} kg"</text>
}

view Chamber(jewel: Jewel, is_dead_end: Bool, is_visited: Bool) {
  <Tinted tint={jewel.color()}>
    <g class="chamber" class.visited={is_visited}>
      for radius in [76, 58, 42, 28] { <circle class="glow" cy="-44" r={radius}/> }
      <path class="crystals" d="M44 9l-2-17 5-7 4 8 1 9 7-14 6-2-1 8-7 15Z"/>
      if is_dead_end {
        <path class="buffer" d="M0 1h34V-24M34-15h-8"/>
      }
      <g transform="translate(0 -58)"><g class="gem"><GemShape/></g></g>
      <text class="label" y="29">
        if is_visited { "✓ {jewel.label}" } else { {jewel.label} }
      </text>
    </g>
  </Tinted>
}

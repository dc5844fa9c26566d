// Draws the rig: the cut wrench, with a nut being tried in it.
import ./bench
import ./gesture
import ./paths
import ./rules/compass { full_turn, per_degree }
import ./rules/grip { Jam, Play, Trial, Way }
import ./rules/outline { Placed }
import ./rules/plane { Spot }
import ./rules/wrench { Wrench }
import ./scenery
import ./show { Motion, Scene }
import ./torch { Cutting, Slug }
import ./words

pub view TestRig(wrench: Wrench, scene: Scene, shown: [Size]) {
  live hole = paths.hole(wrench.opening)
  live placed = wrench.placed[bench.selected]
  live trial = wrench.trials[bench.selected]
  live motion = match scene {
    :cutting(_) | :clearing(_) => Motion {}
    :trying(_, progress) => show.motion(@trial, wrench.job.play, progress)
    :over => show.at_rest(@trial, wrench.job.play)
  }

  live has_verdict = scene.has_verdict(bench.selected, shown)

  <svg class="rig" viewBox={bench.framing.view_box()} role="img" aria-label="The cut wrench">
    <scenery.Sky/>
    <g
      class="tool"
      transform="rotate({@motion.strain.round_to(2)} {paths.pair(paths.center(@placed.pose))})"
    >
      <g class="sliding" transform="translate({paths.pair(@motion.slide)})">
        <scenery.Metal job={wrench.job} hole={@hole}/>
        <path class="cut-edge" d={@hole}/>
      </g>
      match scene {
        :cutting(progress) => <Cutting opening={wrench.opening} progress={progress}/>
        :clearing(progress) => <Slug opening={wrench.opening} progress={progress}/>
        :trying(_, _) | :over => <g class="nut-{bench.selected}" opacity={@motion.arrival}>
          <SolidNut placed={@placed} turn={@motion.turn}/>
          <Dial placed={@placed} play={wrench.job.play} turn={@motion.turn}/>
          if @has_verdict {
            <Findings placed={@placed} trial={@trial} play={wrench.job.play} slide={@motion.slide}/>
          }
        </g>
      }
    </g>
  </svg>
  if @has_verdict {
    <p
      class="ruling"
      class.failed={@trial.verdict != :gripped}
      key={bench.selected}
      aria-hidden="true"
    >
      {words.verdict(@trial.verdict)}
    </p>
  }
}

pub view Caption(wrench: Wrench, scene: Scene) {
  live nut = wrench.placed[bench.selected].nut

  <p class="caption">
    match scene {
      :cutting(_) | :clearing(_) => "Cutting…"
      :trying(index, _) => "Test {index + 1} of {wrench.placed.size}: {@nut.name}"
      :over => "{words.finding(@nut, wrench.trials[bench.selected], wrench.job)}"
    }
  </p>
}

view SolidNut(placed: Placed, turn: Int) {
  live center = paths.center(placed.pose)

  <path class="solid" d={paths.outline(placed, turn: turn)}/>
  <circle class="boss" cx={@center.x} cy={@center.y} r="2.1"/>
  <circle class="thread" cx={@center.x} cy={@center.y} r="1.35"/>
}

// A ring round the nut, with the allowed play marked at the top and a needle that turns with it.
view Dial(placed: Placed, play: Play, turn: Int) {
  live radius = gesture.ring_radius(placed)

  <g transform="translate({paths.pair(paths.center(placed.pose))})">
    <circle class="dial" r={@radius}/>
    <path class="allowed" d={paths.arc(@radius, -play, play)}/>
    <path
      class="needle"
      d="M0 -2.1V{-@radius - 1.4}"
      transform="rotate({F64(turn) / F64(per_degree)})"
    />
  </g>
}

// How far the nut got each way, and where it met metal.
view Findings(placed: Placed, trial: Trial, play: Play, slide: Spot) {
  live center = paths.center(placed.pose)

  if trial.stops is some(stops) {
    <Stop placed={placed} jam={stops.clockwise} way={:clockwise} play={play} slide={slide}/>
    <Stop
      placed={placed}
      jam={stops.counterclockwise}
      way={:counterclockwise}
      play={play}
      slide={slide}
    />
  } else {
    <circle class="swept" cx={@center.x} cy={@center.y} r={paths.millimeters(placed.nut.reach())}/>
  }
}

// A jam is a place on the wrench, and slides with it. Its arc stays on the nut's dial.
view Stop(placed: Placed, jam: Jam, way: Way, play: Play, slide: Spot) {
  // SVG draws nothing for an arc that ends where it began.
  live travel = min(jam.turn, full_turn - 1)

  <g
    class="stop {way.name}"
    class.late={jam.turn > play}
    transform="translate({paths.pair(slide)})"
  >
    <path class="jammed" d={paths.outline(placed, turn: way.sign() * jam.turn)}/>
    <path
      class="travel"
      d={paths.arc(gesture.ring_radius(placed), 0, way.sign() * @travel)}
      transform="translate({paths.pair(paths.center(placed.pose) - slide)})"
    />
    <Mark spot={jam.spot} way={way}/>
  </g>
}

// The clockwise mark is a ring with an arrowhead. The other is a dot that fits inside it and is
// drawn later, so both show wherever they are.
view Mark(spot: Spot, way: Way) {
  (x, y) = (spot.x.round_to(2), spot.y.round_to(2))

  <circle class="contact" cx={x} cy={y} r={if way == :clockwise { 1.2 } else { 0.6 }}/>
  if way == :clockwise {
    <path
      class="arrowhead"
      d="M-0.6 -1.9L1 -1.3L-0.6 -0.7L-0.25 -1.3Z"
      transform="translate({x} {y})"
    />
  }
}

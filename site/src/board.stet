// The blank, with the outlines laid over it to be dragged and turned.
import ./bench
import ./gesture { Grab, finger_slack, mouse_slack }
import ./paths
import ./rules/gloves { Slip }
import ./rules/grip { Jam }
import ./rules/outline { Placed }
import ./rules/plane { Spot }
import ./scenery
import ./words

pub view Board() {
  var hover: Spot? = none
  live target = if bench.is_dragging { none } else { grab_at(try @hover, mouse_slack) }
  live bites = grip.bites(bench.layout.placed, bench.current, bench.job.play)
  live forecast = if bench.mode == :gloved {
    gloves.foretold(@bites, bench.layout.placed, bench.current, bench.job.play, bench.job.wobble)
  } else {
    none
  }

  <svg
    id="board"
    class="board"
    class.can-grab={@target is not none}
    class.dragging={bench.is_dragging}
    viewBox={bench.framing.view_box()}
    role="application"
    aria-label="The blank"
    tabindex="0"
    on.pointerdown={press(event)}
    on.pointermove={
      @hover = if event.touch { none } else { bench.framing.spot_of(event) }
      bench.drag_to(bench.framing.pointer_of(event))
    }
    on.pointerup={bench.release(event.id)}
    on.pointercancel={bench.interrupt(event.id)}
    on.wheel={turn_by_wheel(event)}
    on.pointerleave={@hover = none}
  >
    <scenery.Sky/>
    <scenery.Metal job={bench.job} hole=""/>
    <path class="marked" d={paths.hole(bench.opening)}/>
    for i, placed in bench.layout.placed key i {
      <g
        class="outline nut-{i}"
        class.selected={i == bench.selected}
        class.hovered={@target?.index == i}
      >
        <path class="shape" d={paths.outline(placed)}/>
        <path class="walls" d={paths.walls(bench.opening, i)}/>
        <circle
          class="bolt"
          cx={paths.center(placed.pose).x}
          cy={paths.center(placed.pose).y}
          r="0.45"
        />
      </g>
    }
    if bench.job.has_shaft() {
      <circle class="shaft" r={paths.millimeters(bench.job.leeway)}/>
    }
    for i, island in bench.opening.islands() key i {
      <circle class="island" cx={island.middle().x} cy={island.middle().y} r="1.4"/>
    }
    <g class="ghosts"><Twisted placed={bench.current}/></g>
    if @forecast is some(:slips(slip)) { <Slipped placed={bench.current} slip={slip}/> }
    // The red dot is smaller and on top, so both show even when they're at the same spot.
    <BiteMark jam={@bites.clockwise} radius={0.85} class="clockwise"/>
    <BiteMark jam={@bites.counterclockwise} radius={0.45} class="counterclockwise"/>
    <Handle placed={bench.current}/>
  </svg>
  <div role="status" aria-busy={bench.is_dragging}>
    if @forecast is some(verdict) {
      <p class="forecast" class.slips={verdict != :gripped}>
        {words.forecast(bench.current.nut, verdict)}
      </p>
    }
  </div>
}

fn grab_at(spot: Spot, slack: F64) -> Grab? {
  gesture.grab_at(bench.layout.placed, bench.selected, spot, slack)
}

fn press(event: PointerEvent) {
  if event.button != 0 { return }
  pointer = bench.framing.pointer_of(event)
  bench.press(pointer, grab_at(pointer.spot, if event.touch { finger_slack } else { mouse_slack }))
}

// Outside the selected nut's ring, the wheel is left to scroll the page.
fn turn_by_wheel(event: PointerEvent) {
  distance = gesture.distance(bench.current, bench.framing.spot_of(event))
  if event.ctrl or event.dy == 0.0 or distance > gesture.ring_radius(bench.current) { return }
  event.prevent_default()
  bench.act(:nudge(0, 0, if event.dy > 0.0 { 1 } else { -1 }))
}

// The selected nut, twisted each way as far as the play allows. It's drawn as a dashed line.
view Twisted(placed: Placed) {
  <path class="clockwise" d={paths.outline(placed, turn: bench.job.play)}/>
  <path class="counterclockwise" d={paths.outline(placed, turn: -bench.job.play)}/>
}

// The selected nut at the end of its play, where its shortest shift would take it.
view Slipped(placed: Placed, slip: Slip) {
  <path
    class="slipped"
    d={paths.outline(placed, turn: slip.way.sign() * bench.job.play)}
    transform="translate({paths.pair(slip.shift.in_millimeters())})"
  />
}

// A dot marks where the test will find that the nut first meets metal. The dashed outlines can't
// show that, since a corner may be through the metal and out again by the end of the play.
view BiteMark(jam: Jam?, radius: F64, ...g) {
  <g class="bite-mark" ...>
    if jam?.spot is some(spot) {
      <circle cx={spot.x.round_to(2)} cy={spot.y.round_to(2)} r={radius}/>
    }
  </g>
}

view Handle(placed: Placed) {
  live center = paths.center(placed.pose)
  live knob = gesture.knob(placed)

  <g class="handle nut-{bench.selected}">
    <circle class="ring" cx={@center.x} cy={@center.y} r={gesture.ring_radius(placed)}/>
    <g class="knob" transform="translate({paths.pair(@knob)}) rotate({placed.pose.degrees})">
      <circle r="1.25"/>
      <path d="M-0.75 0.15Q0 -0.35 0.75 0.15M-0.6 -0.35L-0.75 0.15L-0.25 0.3M0.6 -0.35L0.75 0.15L0.25 0.3"/>
    </g>
  </g>
}

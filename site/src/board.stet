// The blank, with the outlines laid over it.
import ./bench
import ./paths
import ./scenery

pub view Board() {
  <svg class="board" viewBox="-27 -27 54 54" role="application" aria-label="The blank">
    <scenery.Sky/>
    <scenery.Metal job={bench.job} hole=""/>
    <path class="marked" d={paths.hole(bench.opening)}/>
    for i, placed in bench.layout.placed key i {
      center = paths.center(placed.pose)
      <g class="outline nut-{i}">
        <path class="shape" d={paths.outline(placed)}/>
        <path class="walls" d={paths.walls(bench.opening, i)}/>
        <circle class="bolt" cx={center.x} cy={center.y} r="0.55"/>
      </g>
    }
    if bench.job.has_shaft() {
      <circle class="shaft" r={paths.millimeters(bench.job.leeway)}/>
    }
    for i, island in bench.opening.islands() key i {
      <circle class="island" cx={island.middle().x} cy={island.middle().y} r="1.4"/>
    }
  </svg>
}

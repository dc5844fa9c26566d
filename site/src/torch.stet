// The cut itself: a torch goes round the border, and then the slug drifts off into space.
import ./paths
import ./rules/opening { Opening }
import ./show

pub view Cutting(opening: Opening, progress: F64) {
  live trail = show.torch_trail(opening.loops[0], progress)

  <path class="slug" d={paths.hole(opening)}/>
  <path class="glow" d={paths.line(@trail)}/>
  <path class="kerf" d={paths.line(@trail)}/>
  <g transform="translate({paths.pair(@trail[@trail.size - 1])})">
    for i in 0..14 { <Spark number={F64(i)} progress={progress}/> }
    <circle class="halo" r="1.3"/>
    <circle class="flame" r="0.5"/>
  </g>
}

// Each spark flies out again and again. The odd factors keep them out of step with each other.
view Spark(number: F64, progress: F64) {
  live flight = progress * 5.0 + number * 0.37
  live age = @flight.floor_mod(1.0)
  live heading = number * 137.5 + @flight.floor() * 61.0

  <path
    class="spark"
    d={paths.line([paths.on_dial(@age * 4.5, @heading), paths.on_dial(@age * 6.0, @heading)])}
    opacity={1.0 - @age}
  />
}

pub view Slug(opening: Opening, progress: F64) {
  live gone = progress * progress

  <path class="glow" d={paths.hole(opening)} opacity={1.0 - progress}/>
  <path
    class="slug hot"
    d={paths.hole(opening)}
    transform="translate({@gone * -26.0} {@gone * -20.0}) rotate({@gone * -50.0}) scale({1.0 + @gone * 0.5})"
    opacity={1.0 - @gone * @gone}
  />
}

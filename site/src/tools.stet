// The buttons round the blank, for making fine moves, taking moves back, and zooming.
import icons { Drawing, Icon }
import ./bench { Action }
import ./words

pub view Tools() {
  <div class="tools">
    <div class="pad nut-{bench.selected}" role="group" aria-label="Fine moves">
      <p class="readout" aria-live="polite" aria-busy={bench.is_dragging}>
        <strong>{bench.current.nut.name}</strong>
        <span class="pose">{words.pose(bench.current.pose)}</span>
      </p>
      <Tool label="Turn counterclockwise" keys="Q" icon={icons.rotate_ccw} does={:nudge(0, 0, -1)}/>
      <Tool label="Nudge up" keys="↑" icon={icons.arrow_up} does={:nudge(0, -1, 0)}/>
      <Tool label="Turn clockwise" keys="E" icon={icons.rotate_cw} does={:nudge(0, 0, 1)}/>
      <Tool label="Nudge left" keys="←" icon={icons.arrow_left} does={:nudge(-1, 0, 0)}/>
      <Tool label="Nudge down" keys="↓" icon={icons.arrow_down} does={:nudge(0, 1, 0)}/>
      <Tool label="Nudge right" keys="→" icon={icons.arrow_right} does={:nudge(1, 0, 0)}/>
    </div>
    <div class="extras" role="group" aria-label="Bench">
      <Tool label="Undo" icon={icons.undo_2} disabled={not bench.can_undo} does={:retrace(:back)}/>
      <Tool
        label="Redo"
        icon={icons.redo_2}
        disabled={not bench.can_redo}
        does={:retrace(:forward)}
      />
      <Tool label="Spread the nuts out" icon={icons.refresh_ccw_dot} does={:spread_out}/>
      <Tool
        label={if bench.is_close_up { "Zoom out" } else { "Zoom in" }}
        keys="Z"
        icon={if bench.is_close_up { icons.zoom_out } else { icons.zoom_in }}
        does={:zoom}
      />
    </div>
  </div>
}

view Tool(label: Str, icon: Drawing, does: Action, keys: Str? = none, ...button) {
  <button
    class="icon"
    aria-label={label}
    data-tip={label}
    data-tip-keys={keys}
    on.click={bench.act(does)}
    ...
  >
    <Icon name={icon}/>
  </button>
}

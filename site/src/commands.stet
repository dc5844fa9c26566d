// Everything that can be done from the keyboard.
import widgets/shortcuts { Command }
import ./bench
import ./rig

pub type Action =
  | nudge(right: i8, down: i8)
  | turn(degrees: i8)
  | next_nut
  | undo
  | redo
  | zoom
  | cut
  | escape

// With Shift, these keys go ten times as far.
const fine: List<Command<Action>> = [
  Command { id: :nudge(-1, 0), label: "Nudge left", keys: "left" },
  Command { id: :nudge(1, 0), label: "Nudge right", keys: "right" },
  Command { id: :nudge(0, -1), label: "Nudge up", keys: "up" },
  Command { id: :nudge(0, 1), label: "Nudge down", keys: "down" },
  Command { id: :turn(-1), label: "Turn counterclockwise", keys: "q" },
  Command { id: :turn(1), label: "Turn clockwise", keys: "e" },
]

const at_the_bench: List<Command<Action>> = [
  Command { id: :undo, label: "Undo", keys: "mod+z" },
  Command { id: :redo, label: "Redo", keys: "mod+shift+z" },
  Command { id: :cut, label: "Cut and test", keys: "c" },
]

const anywhere: List<Command<Action>> = [
  Command { id: :next_nut, label: "Select the next nut", keys: "n" },
  Command { id: :zoom, label: "Zoom in or out", keys: "z" },
  Command { id: :escape, label: "Cancel, skip or go back", keys: "escape" },
]

pub const listed = fine + at_the_bench + anywhere

pub live available = if rig.is_open {
  anywhere
} else {
  fine + fine.map(coarse) + at_the_bench + anywhere
}

fn coarse(command: Command<Action>) -> Command<Action> {
  id: Action = match command.id {
    :nudge(right, down) => :nudge(right * 10, down * 10)
    :turn(degrees) => :turn(degrees * 10)
    else => command.id
  }

  Command { id, label: command.label, keys: "shift+{command.keys}" }
}

pub fn run(action: Action) {
  match action {
    :nudge(right, down) => bench.act(:nudge(right, down, 0))
    :turn(degrees) => bench.act(:nudge(0, 0, degrees))
    :next_nut if rig.is_playing => {}
    :next_nut => bench.act(:select((bench.selected + 1) % bench.layout.placed.size))
    :undo => bench.act(:retrace(:back))
    :redo => bench.act(:retrace(:forward))
    :zoom => bench.act(:zoom)
    :cut => rig.cut()
    :escape if rig.is_playing => rig.finish()
    :escape if rig.is_open => rig.back_to_bench()
    :escape => bench.act(:let_go)
  }
}

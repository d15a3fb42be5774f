// The keyboard: its shortcuts, and a pointer for the map that the arrow keys move.
import widgets/shortcuts { Command }
import ../drawing/projection { height, width }
import ../rules/geometry { Point }
import ../rules/plan { turning_step }
import ./editor { Tool }
import ./playback

pub type Shortcut = tool(Tool) | turn(Int) | remove | escape | undo | redo | season | help

pub const commands: List<Command<Shortcut>> = [
  Command { id: :tool(:select), label: "Select", keys: "s" },
  Command { id: :tool(:net), label: "Net", keys: "n" },
  Command { id: :tool(:tank), label: "Tank", keys: "t" },
  Command { id: :tool(:pipe), label: "Pipe", keys: "p" },
  Command { id: :turn(-turning_step), label: "Turn a net left", keys: "q" },
  Command { id: :turn(turning_step), label: "Turn a net right", keys: "e" },
  Command { id: :remove, label: "Remove", keys: "delete" },
  Command { id: :escape, label: "Cancel or deselect", keys: "escape" },
  Command { id: :undo, label: "Undo", keys: "mod+z" },
  Command { id: :redo, label: "Redo", keys: "mod+shift+z" },
  Command { id: :season, label: "Run or skip the season", keys: "r" },
  Command { id: :help, label: "How it works", keys: "?" },
]

// A Mac's delete key is Backspace, which the help needn't list twice.
const all_commands =
  commands + [Command { id: Shortcut.remove, label: "Remove", keys: "backspace" }]

var listener = shortcuts.Listener()
pub var shows_help = false

// Whether the map's pointer was last moved by the keys, and so has to be drawn.
pub var is_steering = false

pub fn set_help(is_shown: Bool) { @shows_help = is_shown }
pub fn stop_steering() { @is_steering = false }

pub fn press(event: KeyEvent) {
  shortcut = @listener.press(event, all_commands) else return
  match shortcut {
    :tool(tool) => editor.choose_tool(tool)
    :turn(degrees) => editor.turn_net(degrees)
    :remove if editor.half_laid is not none => editor.take_back()
    // A key that's held down to take back a whole pipe mustn't go on to remove the selection.
    :remove => if not event.repeat { editor.remove_selected() }
    :escape => editor.back_out()
    :undo => editor.undo()
    :redo => editor.redo()
    :season => playback.run_or_skip()
    :help => @shows_help = true
  }
}

const step = 12.0
const fine_step = 1.0

// Enter is a click, and an arrow with Shift is a short drag. Alt makes the step a fine one.
pub fn steer(event: KeyEvent) {
  from = editor.pointer else Point { x: width / 2.0, y: height / 2.0 }
  direction = match event.key {
    "ArrowLeft" => Point { x: -1.0 }
    "ArrowRight" => Point { x: 1.0 }
    "ArrowUp" => Point { y: -1.0 }
    "ArrowDown" => Point { y: 1.0 }
    "Enter" | " " => Point {}
    else => return
  }

  event.prevent_default()
  event.stop_propagation()
  @is_steering = true
  moved = from + direction * (if event.alt { fine_step } else { step })
  to = Point { x: moved.x.clamp(0.0, width), y: moved.y.clamp(0.0, height) }
  is_pressed = direction == Point {} or (event.shift and editor.tool != :pipe and to != from)
  if is_pressed { editor.press_at(from) }
  editor.point_at(to)
  if to != from { editor.drag_to(to) }
  if is_pressed { editor.release_at(to) }
}

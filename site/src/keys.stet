// The keyboard. The arrows belong to the canvas, so that they still work the sliders.
import widgets/shortcuts { Command }
import ./play
import ./units { along_step, depth_step }

pub type Shortcut = probe | flag | bury | earlier | later | help

pub const commands: List<Command<Shortcut>> = [
  Command { id: :probe, label: "Probe", keys: "p" },
  Command { id: :flag, label: "Plant, move or remove a flag", keys: "f" },
  Command { id: :bury, label: "Bury the egg", keys: "b" },
  Command { id: :earlier, label: "An hour earlier", keys: "," },
  Command { id: :later, label: "An hour later", keys: "." },
  Command { id: :help, label: "How to play", keys: "?" },
]

pub var is_help_open = false
var listener = shortcuts.Listener()

pub fn show_help(is_open: Bool) { @is_help_open = is_open }

pub fn press(event: KeyEvent) {
  shortcut = @listener.press(event, commands) else return
  match shortcut {
    :earlier => play.step_hour(-1)
    :later => play.step_hour(1)
    _ if event.repeat => return
    :probe => play.probe()
    :flag => play.toggle_flag()
    :bury => play.bury()
    :help => show_help(true)
  }
}

pub fn press_on_canvas(event: KeyEvent) {
  if event.alt or event.ctrl or event.meta { return }
  match event.key {
    "ArrowLeft" => play.aim_along(play.aim.along - along_step)
    "ArrowRight" => play.aim_along(play.aim.along + along_step)
    "ArrowUp" => play.aim_down(play.aim.depth - depth_step)
    "ArrowDown" => play.aim_down(play.aim.depth + depth_step)
    "Enter" if not event.repeat => play.probe()
    else => return
  }

  event.prevent_default()
}

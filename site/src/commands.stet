// The keyboard's shortcuts.
import widgets/shortcuts { Command }
import ./gesture { Tool }
import ./hand
import ./listening
import ./studio
import ./toolbar
import ./weather

pub type Action = choose(Tool) | toggle_sound | toggle_pause | undo | redo

pub live all: List<Command<Action>> = tool_commands() + [
  Command { id: Action.toggle_sound, label: "Listen or mute", keys: "m" },
  Command { id: Action.toggle_pause, label: "Pause or resume", keys: "p" },
  Command { id: Action.undo, label: "Undo", keys: "mod+z" },
  Command { id: Action.redo, label: "Redo", keys: "mod+shift+z" },
]

var listener = shortcuts.Listener()

// The tools are on the digits, in the toolbar's order.
fn tool_commands() -> List<Command<Action>> {
  var commands = List<Command<Action>>()
  for i, tool in toolbar.tools {
    commands.push(Command { id: :choose(tool), label: toolbar.label(tool), keys: "{i + 1}" })
  }

  commands
}

pub fn key_down(event: KeyEvent) {
  chosen = @listener.press(event, @all) else return
  match chosen {
    :choose(tool) => hand.choose(tool)
    :toggle_sound => if not event.repeat { listening.toggle() }
    :toggle_pause => if not event.repeat { weather.toggle_pause() }
    :undo => studio.undo_change()
    :redo => studio.redo_change()
  }
}

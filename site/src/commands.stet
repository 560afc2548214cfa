// The keyboard's shortcuts.
import widgets/shortcuts { Command }
import ./mode { Mode }
import ./rules/grid { Direction }

pub type Action = turn(Direction) | undo | redo | restart | hint | pencil

pub const workshop_commands: List<Command<Action>> = [
  Command { id: :turn(:left), label: "Carry left", keys: "a" },
  Command { id: :turn(:up), label: "Carry up", keys: "w" },
  Command { id: :turn(:down), label: "Carry down", keys: "s" },
  Command { id: :turn(:right), label: "Carry right", keys: "d" },
  Command { id: :undo, label: "Undo", keys: "z" },
  Command { id: :redo, label: "Redo", keys: "y" },
]

const picture_commands: List<Command<Action>> = workshop_commands + [
  Command { id: :restart, label: "Restart", keys: "r" },
  Command { id: :hint, label: "Hint", keys: "h" },
]

const numbers_commands: List<Command<Action>> =
  picture_commands + [Command { id: :pencil, label: "Pencil", keys: "p" }]

pub fn puzzle_commands(mode: Mode) -> List<Command<Action>> {
  if mode == :numbers { numbers_commands } else { picture_commands }
}

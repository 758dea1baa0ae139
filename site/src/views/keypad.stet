// The buttons under the map, and the same commands on the keyboard.
import icons { Icon }
import widgets/shortcuts { Command }
import ../expedition { expedition }
import ../rules/grid { Height, Width }

pub type Action = move(down: Int, right: Int) | write(Height) | erase | pencil | undo | redo | hint

pub view Keypad(game: expedition) {
  <div class="keypad" class.penciling={game.pad.is_penciling}>
    <div class="heights">
      for height in 1..=game.climb.width() {
        <button
          aria-label="Write {height}"
          disabled={not game.can_write}
          on.click={game.write(height)}
        >
          "{height}"
        </button>
      }
    </div>
    <div class="tools">
      <button aria-pressed={game.pad.is_penciling} on.click={game.pad.toggle_pencil()}>
        <Icon name={icons.pencil}/>"Pencil"
      </button>
      <button disabled={not game.can_write} on.click={game.erase()}>
        <Icon name={icons.eraser}/>"Erase"
      </button>
      <button disabled={not game.pad.can_undo} on.click={game.pad.undo()}>
        <Icon name={icons.undo_2}/>"Undo"
      </button>
      <button disabled={not game.pad.can_redo} on.click={game.pad.redo()}>
        <Icon name={icons.redo_2}/>"Redo"
      </button>
    </div>
  </div>
}

pub fn commands(width: Width) -> List<Command<Action>> {
  var all: List<Command<Action>> = [
    Command { id: :move(-1, 0), label: "Move up", keys: "up" },
    Command { id: :move(1, 0), label: "Move down", keys: "down" },
    Command { id: :move(0, -1), label: "Move left", keys: "left" },
    Command { id: :move(0, 1), label: "Move right", keys: "right" },
    Command { id: :erase, label: "Erase", keys: "backspace" },
    Command { id: :erase, label: "Erase", keys: "delete" },
    Command { id: :pencil, label: "Switch between pen and pencil", keys: "p" },
    Command { id: :hint, label: "Get a hint", keys: "h" },
    Command { id: :undo, label: "Undo", keys: "mod+z" },
    Command { id: :redo, label: "Redo", keys: "mod+shift+z" },
  ]
  for height in 1..=width {
    all.push(Command { id: :write(height), label: "Write {height}", keys: "{height}" })
  }

  all
}

pub fn run(game: expedition, command: Action) {
  match command {
    :move(down, right) => game.selection.move(down, right)
    :write(height) => game.write(height)
    :erase => game.erase()
    :pencil => game.pad.toggle_pencil()
    :hint => game.ask_for_hint()
    :undo => game.pad.undo()
    :redo => game.pad.redo()
  }
}

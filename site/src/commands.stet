// The keyboard's shortcuts.
import widgets/shortcuts { Command }
import ./appraisal { most_rows }
import ./game

pub type Move = press(Size) | undo | start_over | hint | next_order

// These are the ones that the help lists.
pub const named_commands: List<Command<Move>> = [
  Command { id: :undo, label: "Undo", keys: "z" },
  Command { id: :start_over, label: "Start over", keys: "r" },
  Command { id: :hint, label: "Hint", keys: "h" },
  Command { id: :next_order, label: "Next order, once this one is filled", keys: "n" },
]

pub const commands = named_commands
  + [Command { id: Move.undo, label: "Undo", keys: "mod+z" }]
  + List.filled_by(most_rows, row => Command {
    id: Move.press(row),
    label: "Press a row",
    keys: "{row + 1}",
  })

pub fn run(move: Move) {
  match move {
    :press(row) => game.press(row)
    :undo => game.undo()
    :start_over => game.start_over()
    :hint => game.ask_for_hint()
    :next_order => if game.outcome == :filled { game.open_next() }
  }
}

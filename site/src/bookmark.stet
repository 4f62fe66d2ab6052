// Where the player left off: the order that was played last, and the presses made in each order.
import json { Json }
import ./choice { Choice }

// `presses` are those of `choice`, and every other order's are set aside.
pub type Bookmark {
  pub readonly choice: Choice = :feather(0),
  presses: List<Size> = [],
  set_aside: Map<Choice, List<Size>> = Map(),
}

pub Bookmark is Json

pub fn Bookmark.new() -> Bookmark { Bookmark {} }

pub fn Bookmark.presses_in(self, choice: Choice) -> List<Size> {
  if choice == @choice { @presses } else { @set_aside.get(choice) else [] }
}

pub fn Bookmark.move_to(edit self, choice: Choice, presses: List<Size>) {
  claim @choice == choice and @presses_in(choice) == presses

  // Playing one order never changes the presses that are kept for another.
  claim every other: Choice {
    other == choice or @presses_in(other) == old @presses_in(other)
  }

  @set_aside[@choice] = @presses
  @set_aside.retain((other, rows) => other != choice and not rows.is_empty())
  @choice = choice
  @presses = presses
}

// Where the player left off: the order that was played last, and the presses made in each order.
import json { Json }
import ./choice { Choice }
import ./draft { Draft, keys_follow_stones }

// `presses` are those of `choice`, and every other feather's or day's are set aside. Made orders
// have fields of their own, because a tab that's still on an older version skips a field that it
// doesn't know, but would lose the whole bookmark over a Choice that it doesn't know.
pub type Bookmark {
  choice: Choice = :feather(0),
  presses: List<Size> = [],
  set_aside: Map<Choice, List<Size>> = Map(),
  open_made: Draft? = none,
  made_presses: Map<Text, List<Size>> = Map(),
}

pub Bookmark is Json

pub fn Bookmark.new() -> Bookmark { Bookmark {} }

pub fn Bookmark.latest(self) -> Choice {
  if @open_made is some(draft) { :made(draft) } else { @choice }
}

pub fn Bookmark.presses_in(self, choice: Choice) -> List<Size> {
  if choice is :made(draft) { return @made_presses.get(draft.key()) else [] }
  if choice == @choice { @presses } else { @set_aside.get(choice) else [] }
}

pub fn Bookmark.move_to(edit self, choice: Choice, presses: List<Size>) {
  claim @latest() == choice and @presses_in(choice) == presses

  // Playing one order never changes the presses that are kept for another.
  claim every other: Choice {
    other.is_same_order(choice) or @presses_in(other) == old @presses_in(other)
  }

  if choice is :made(draft) {
    prove every other: Draft { other.stones == draft.stones or other.key() != draft.key() } by {
      keys_follow_stones(other, draft)
    }

    @open_made = draft
    @made_presses[draft.key()] = presses
    @made_presses.retain((_, rows) => not rows.is_empty())
    return
  }

  @open_made = none
  @set_aside[@choice] = @presses
  @set_aside.retain((other, rows) => other != choice and not rows.is_empty())
  @choice = choice
  @presses = presses
}

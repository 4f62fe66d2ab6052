// Where the player left off.
import json { Json }
import ./choice { Choice }
import ./draft { Draft }

// Only `open` ever changes. The rest is what older versions saved, in which `presses` are those of
// `choice`. A tab that's still on one of those won't save over a field that it doesn't know, so it
// tells its player, and doesn't go on saving presses where they might not be looked for.
pub type Bookmark {
  open: Choice? = none,
  choice: Choice = :feather(0),
  presses: List<Size> = [],
  set_aside: Map<Choice, List<Size>> = Map(),
  open_made: Draft? = none,
  made_presses: Map<Text, List<Size>> = Map(),
}

pub Bookmark is Json

pub fn Bookmark.new() -> Bookmark { Bookmark {} }

pub fn Bookmark.latest(self) -> Choice {
  if @open is some(choice) { return choice }
  if @open_made is some(draft) { :made(draft) } else { @choice }
}

pub fn Bookmark.older_presses_in(self, choice: Choice) -> List<Size> {
  if choice is :made(draft) { return @made_presses.get(draft.stones_id()) else [] }
  if choice == @choice { @presses } else { @set_aside.get(choice) else [] }
}

pub fn Bookmark.move_to(edit self, choice: Choice) {
  claim @latest() == choice
  claim every other: Choice { @older_presses_in(other) == old @older_presses_in(other) }

  @open = choice
}

// Which order the player left open.
import format { Flat }
import json { Json }
import ./choice { Choice }
import ./older_saves { OlderBookmark }

// Only `open` ever changes. The fields of `older` are saved beside it, just as they were found.
// A tab that's still on version 5 or earlier won't save over a field that it doesn't know, so it
// tells its player, and doesn't go on saving presses where they might not be looked for.
pub type Bookmark { open: Choice? = none, older: Flat<OlderBookmark> }
pub Bookmark is Json

pub fn Bookmark.new() -> Bookmark { Bookmark { older: Flat(OlderBookmark()) } }

pub fn Bookmark.latest(self) -> Choice { @open else @older.value.latest() }

pub fn Bookmark.older_presses_in(self, choice: Choice) -> List<Size> {
  @older.value.presses_in(choice)
}

pub fn Bookmark.move_to(edit self, choice: Choice) {
  claim @latest() == choice
  claim every other: Choice { @older_presses_in(other) == old @older_presses_in(other) }

  @open = choice
}

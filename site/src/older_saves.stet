// Reads the forms that older versions saved. The page records nothing new in them.
//
// The versions are numbered, here and in the tests, by what each one added.
//
// 1. The bookmark, with the open order and its presses, and the bests.
// 2. The other orders' presses, in the bookmark.
// 3. Backups of the bests.
// 4. Made orders, with their presses in the bookmark, the draft, the list and long links.
// 5. Short links.
// 6. Today's forms: keys for each order's presses, and times and backups for the draft and the
//    list.
import json { Json }
import ./choice { Choice }
import ./draft { Draft }
import ./shelf { Listing }
import ./stamp { undated }

// What versions 1 to 5 kept in the bookmark. No function changes it. `choice` is the last feather
// or day that they had open, `presses` are its own, and `set_aside` has the other feathers' and
// days'.
pub type OlderBookmark {
  choice: Choice = :feather(0),
  presses: List<Size> = [],
  set_aside: Map<Choice, List<Size>> = Map(),
  open_made: Draft? = none,
  made_presses: Map<Text, List<Size>> = Map(),
}

pub OlderBookmark is Json

pub fn OlderBookmark.new() -> OlderBookmark { OlderBookmark {} }

pub fn OlderBookmark.latest(self) -> Choice {
  if @open_made is some(draft) { :made(draft) } else { @choice }
}

pub fn OlderBookmark.presses_in(self, choice: Choice) -> List<Size> {
  if choice is :made(draft) { return @made_presses.get(draft.stones_id()) else [] }
  if choice == @choice { @presses } else { @set_aside.get(choice) else [] }
}

// Versions 4 and 5 saved no times in the list.
pub fn is_undated(listing: Listing) -> Bool { listing.opened_at == undated }

// They put the latest order first. So each of theirs gets a stamp that keeps its place among them,
// and is earlier than any real time.
pub fn dated(listings: [Listing]) -> List<Listing> {
  List.filled_by(listings.size, place => {
    listing = listings[place]
    if is_undated(listing) {
      Listing { ..listing, opened_at: undated - 1 - place }
    } else {
      listing
    }
  })
}

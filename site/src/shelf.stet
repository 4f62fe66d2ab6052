// The made orders that the player has opened, latest first.
import json { Json }
import ./draft { Draft }

// The par is kept only so that listing an order takes no search. It's found again as one opens.
pub data Listing { draft: Draft, par: Size }

pub type Shelf { pub readonly listings: List<Listing> = [] }
pub Shelf is Json

pub fn Shelf.new() -> Shelf { Shelf {} }

pub fn Shelf.put_first(edit self, listing: Listing) {
  // It's listed once, and first, and the others stay as they were.
  claim @listings
    == [listing] + (old @listings).filter(it => it.draft.stones != listing.draft.stones)

  @remove(listing.draft)
  @listings.insert(0, listing)
}

pub fn Shelf.remove(edit self, draft: Draft) {
  claim @listings == (old @listings).filter(it => it.draft.stones != draft.stones)

  @listings.retain(it => it.draft.stones != draft.stones)
}

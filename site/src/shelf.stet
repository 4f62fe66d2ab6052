// The made orders that the player has opened. Each carries the time of its latest change, so what
// several tabs have saved can be put together in any order.
import json { Json }
import ./draft { Draft }
import ./stamp { Stamp, stamp_after, undated }

// The par is kept only so that listing an order takes no search. It's found again as one opens.
// A removed order's listing stays, so that an earlier copy of it can't bring it back.
pub data Listing {
  draft: Draft,
  par: Size,
  opened_at: Stamp = undated,
  changed_at: Stamp = undated,
  is_removed: Bool = false,
}

pub Listing is Json

pub fn Listing.backup_name(self) -> Text { "{@changed_at} {@draft.stones_id()}" }

// Each order's latest listing, by its draft's `stones_id`.
pub type Shelf { pub readonly latest: Map<Text, Listing> }
  claim every id, listing in @latest { listing.draft.stones_id() == id }

pub fn Shelf.new(listings: [Listing]) -> Shelf {
  // No order is lost, and each has its latest change.
  claim every listing in listings {
    result.latest.get(listing.draft.stones_id()) is some(kept)
      and kept.changed_at >= listing.changed_at
  }

  // None is made up.
  claim every _, kept in result.latest { listings.has(kept) }

  var shelf = Shelf { latest: Map() }
  for listing in listings { shelf.enter(listing) }
  shelf
}

fn Shelf.enter(edit self, listing: Listing) {
  spec id = listing.draft.stones_id()
  spec earlier = (old @latest).get(id)
  claim @latest.get(id)
    == if earlier is some(kept) and kept.changed_at >= listing.changed_at { kept } else { listing }
  claim every other: Text {
    other == id or @latest.get(other) == (old @latest).get(other)
  }

  if not @has_same_or_later_change(listing) { @latest[listing.draft.stones_id()] = listing }
}

fn Shelf.has_same_or_later_change(self, listing: Listing) -> Bool {
  @latest.get(listing.draft.stones_id()) is some(kept) and kept.changed_at >= listing.changed_at
}

pub fn Shelf.has_later_change(self, listing: Listing) -> Bool {
  @latest.get(listing.draft.stones_id()) is some(kept) and kept.changed_at > listing.changed_at
}

// What "My orders" shows.
pub fn Shelf.listings(self) -> List<Listing> {
  claim every listing: Listing {
    result.has(listing)
      == (@latest.get(listing.draft.stones_id()) == listing and not listing.is_removed)
  }

  // Each order is there once, and the latest is first.
  claim result.strictly_sorted(is_above)

  @latest.values()
    .filter(it => not it.is_removed)
    .sorted_by(it => (-it.opened_at, it.draft.stones_id()))
}

// Orders that were opened at the same instant go by their ids, so that every tab agrees.
spec fn is_above(one: Listing, other: Listing) -> Bool {
  one.opened_at > other.opened_at
    or (one.opened_at == other.opened_at and one.draft.stones_id() < other.draft.stones_id())
}

fn Shelf.next_stamp(self, now: Moment) -> Stamp {
  claim every _, listing in @latest { result > listing.changed_at and result > listing.opened_at }

  var latest = undated
  for _, listing in @latest {
    latest = max(latest, max(listing.changed_at, listing.opened_at))
  }

  stamp_after(latest, now)
}

// These give the listing to enter for each thing that a player can do.
pub fn Shelf.opening(self, draft: Draft, par: Size, now: Moment) -> Listing {
  at = @next_stamp(now)
  Listing { draft, par, opened_at: at, changed_at: at }
}

pub fn Shelf.removal(self, listing: Listing, now: Moment) -> Listing {
  Listing { ..listing, changed_at: @next_stamp(now), is_removed: true }
}

pub fn Shelf.return_of(self, listing: Listing, now: Moment) -> Listing? {
  // Nothing changes if the order has been listed again.
  claim (result is none)
    == any listed in @listings() { listed.draft.stones_id() == listing.draft.stones_id() }

  if @latest.get(listing.draft.stones_id()) is some(kept) and not kept.is_removed { return none }
  Listing { ..listing, changed_at: @next_stamp(now) }
}

fn Shelf.listings_after(self, change: Listing) -> List<Listing> {
  var changed = self
  changed.enter(change)
  changed.listings()
}

spec fn Shelf.others(self, draft: Draft) -> [Listing] {
  @listings().filter(it => it.draft.stones_id() != draft.stones_id())
}

// Whatever the clock says, it's listed once, and first, and the others stay as they were.
pub proof fn an_opened_order_comes_first(shelf: Shelf, draft: Draft, par: Size, now: Moment) {
  require shelf.listings() returns _
    and shelf.listings_after(shelf.opening(draft, par, now)) returns _

  spec opened = shelf.opening(draft, par, now)
  claim opened.draft == draft and opened.par == par
  claim shelf.listings_after(opened) == [opened] + shelf.others(draft)

  // Its time is later than any other's, so both lists are sorted, and they have the same members.
  spec others = shelf.others(draft)
  prove others.strictly_sorted(is_above)
  prove ([opened] + others).strictly_sorted(is_above)
  spec after = shelf.listings_after(opened)
  prove every listing: Listing {
    after.has(listing) == (listing == opened or others.has(listing))
  }

  prove every listing in after { ([opened] + others).has(listing) }
  prove every listing in [opened] + others { after.has(listing) }
  same_members_sorted(after, [opened] + others, is_above)
}

pub proof fn removing_an_order_leaves_the_others(shelf: Shelf, listing: Listing, now: Moment) {
  require shelf.listings() returns _ and shelf.listings_after(shelf.removal(listing, now)) returns _

  spec after = shelf.listings_after(shelf.removal(listing, now))
  claim after == shelf.others(listing.draft)

  same_members_sorted(after, shelf.others(listing.draft), is_above)
}

// Whatever has been done to the list meanwhile, the order comes back with its title, stones and
// par, and with the time of opening that gives it its place. The others stay as they were.
pub proof fn an_order_is_put_back_as_it_was(
  shelf: Shelf,
  listing: Listing,
  returned: Listing,
  now: Moment,
) {
  require not listing.is_removed and shelf.return_of(listing, now) returns _
  require shelf.return_of(listing, now) == returned
  require shelf.listings() returns _ and shelf.listings_after(returned) returns _
  claim returned == Listing { ..listing, changed_at: returned.changed_at }
  claim every other: Listing {
    shelf.listings_after(returned).has(other) == (other == returned or shelf.listings().has(other))
  }
}

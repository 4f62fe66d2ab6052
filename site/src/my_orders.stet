// The list of made orders.
import icons { Icon }
import widgets/dialog
import ./game
import ./panel
import ./saved_bests
import ./saved_shelf
import ./shelf { Listing }

pub view MyOrders() {
  var removed: Listing? = none

  // The button that was pressed goes, and the heading is just before the offer.
  fn remove(listing: Listing) {
    saved_shelf.remove(listing)
    @removed = listing
    Window.focus("my-orders")
  }

  fn put_back(listing: Listing) {
    saved_shelf.put_back(listing)
    @removed = none
    Window.focus("my-orders")
  }

  <dialog.Dialog class="my-orders" aria-label="My orders" on.close={panel.close()}>
    <header>
      <h2 id="my-orders" tabindex="-1" autofocus>"My orders"</h2>
      if @removed is some(listing) {
        <button aria-description={listing.draft.name()} on.click={put_back(listing)}>
          <Icon name={icons.undo_2}/>"Put it back"
        </button>
      }
    </header>
    if saved_shelf.listings.is_empty() {
      <p class="muted">
        "An order that you make and play, or open from a link, will be kept here."
      </p>
    } else {
      <ul class="list">
        for listing in saved_shelf.listings key listing.draft.stones_id() {
          <Entry listing={listing} on.remove={remove(listing)}/>
        }
      </ul>
    }
    <footer><button class="primary" on.click={panel.close()}>"Back to the mortar"</button></footer>
  </dialog.Dialog>
}

view Entry(listing: Listing, on.remove) {
  draft = listing.draft

  <li>
    <button class="entry" on.click={if game.open_made(draft) { panel.close() }}>
      <strong><bdi>{draft.name()}</bdi></strong>
      <small>
        "Par {listing.par}"
        if saved_bests.record.best(draft.stones_id()) is some(best) { ", Best {best}" }
      </small>
      <span class="open">"Open"<Icon name={icons.chevron_right}/></span>
    </button>
    <button class="ghost" aria-label="Remove {draft.name()}" on.click={on.remove()}>
      <Icon name={icons.trash_2}/>"Remove"
    </button>
  </li>
}

pub view MyOrdersButton(...button) {
  <button on.click={panel.show(:my_orders)} ...><Icon name={icons.list}/>"My orders"</button>
}

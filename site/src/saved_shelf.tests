import test_tabs
import ./orders { orders }
import ./test_helpers/editing { listed, show_list }
import ./test_helpers/opening { link_a, open_muted }

with test_tabs

// If local storage has lost those changes, the page doesn't know their times as the link opens.
test "an order that's opened is listed first, even if the clock has been put back" {
  tomorrow = (Clock.now() + 24h).ms()
  pinch = Listing {
    draft: Draft.copy_of(orders[0]),
    par: 2,
    changed_at: tomorrow,
    is_removed: true,
  }

  other = Listing {
    draft: Draft.copy_of(orders[1]),
    par: 3,
    opened_at: tomorrow,
    changed_at: tomorrow,
  }

  first = open_muted()
  for listing in [pinch, other] {
    first.store_file("listings/{listing.backup_name()}", json.encode(listing))
  }

  if each(true, false) {
    first.store(:local, "shelf", json.encode(SavedShelf { listings: [pinch, other] }))
  }

  tab = open_muted(link_a)
  show_list(tab)
  expect listed(tab) == ["A First Pinch: Par 2", "What Is Left: Par 3"]

  // A backup goes once there's a later one.
  expect tab.stored_file("listings/{pinch.backup_name()}") is none
}

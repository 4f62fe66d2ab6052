import test_tabs { BrowserTab, css }
import ./orders { orders }
import ./test_helpers/editing { appraisal, listed, show_list }
import ./test_helpers/opening { link_a, open_muted }
import ./test_helpers/playing { card }

with test_tabs

// The version before the list had times saved this after two links were opened, the second was
// pressed twice, order 5 was pressed once, and a copy of that was titled in the editor.
fn open_earlier_save() -> BrowserTab {
  open_muted(saved: [
    (
      "bookmark",
      `{"choice":{"feather":4},"presses":[0],"set_aside":[],"made_presses":{"made:`
        + `ogIEfPq0owImX_z6wAAJBcAACQLAAAkHwLTLowImX_z6wDZ3CMA2dwXANncKwn9jAwM":[0,2]}}`,
    ),
    (
      "shelf",
      `{"listings":[{"draft":{"title":"What Is Left","stones":[{"floor":"solid","lumps":[`
        + `{"size":5,"color":"gray"},{"size":2,"color":"gray"},{"size":7,"color":"gray"}]},`
        + `{"floor":{"jar":[3,3]},"lumps":[{"size":8,"color":"blue"},{"size":5,"color":"blue"},`
        + `{"size":10,"color":"blue"}]}]},"par":3},`
        + `{"draft":{"title":"A First Pinch","stones":[{"floor":"solid","lumps":[`
        + `{"size":3,"color":"gray"},{"size":4,"color":"gray"},{"size":3,"color":"gray"}]},`
        + `{"floor":{"jar":[3,3]},"lumps":[{"size":9,"color":"blue"},{"size":7,"color":"blue"},`
        + `{"size":6,"color":"blue"}]}]},"par":2}]}`,
    ),
    (
      "draft",
      `{"title":"Kept","stones":[{"floor":"solid","lumps":[{"size":3,"color":"gray"},`
        + `{"size":2,"color":"gray"},{"size":6,"color":"gray"},{"size":8,"color":"gray"}]},`
        + `{"floor":{"jar":[2,4]},"lumps":[{"size":7,"color":"blue"},{"size":9,"color":"gray"},`
        + `{"size":10,"color":"blue"},{"size":13,"color":"blue"}]}]}`,
    ),
  ])
}

test "all that the last version saved is still there, and an order that's removed stays so" {
  tab = open_earlier_save()
  expect tab.is_visible("Order 5 of 18") and card(tab).ends_with(", 1, 4")
  tab.click("Make an order")
  expect tab.value("Title") == "Kept" and appraisal(tab) == "Par 4"
  tab.click("My orders")
  expect listed(tab) == ["What Is Left: Par 3", "A First Pinch: Par 2"]
  tab.click(css(".my-orders strong", text: "What Is Left"))
  expect card(tab) == "What Is Left, 2, 3"
  tab.click("My orders")
  tab.click("Remove A First Pinch")
  tab.reload()
  show_list(tab)
  expect listed(tab) == ["What Is Left: Par 3"]
}

// If local storage has lost those changes, the page doesn't know their times as the link opens.
test "an order that's opened is listed first, even if the clock has been put back" {
  tomorrow = (Clock.now() + 24h).ms()
  pinch = Listing {
    draft: Draft.copy_of(orders[0]),
    par: 2,
    changed_at: tomorrow,
    is_removed: true,
  }

  other = Listing {
    draft: Draft.copy_of(orders[1]),
    par: 3,
    opened_at: tomorrow,
    changed_at: tomorrow,
  }

  first = open_muted()
  for listing in [pinch, other] {
    first.store_file("listings/{listing.key()}", json.encode(listing))
  }

  if each(true, false) {
    first.store(:local, "shelf", json.encode(SavedShelf { listings: [pinch, other] }))
  }

  tab = open_muted(link_a)
  show_list(tab)
  expect listed(tab) == ["A First Pinch: Par 2", "What Is Left: Par 3"]

  // A backup goes once there's a later one.
  expect tab.stored_file("listings/{pinch.key()}") is none
}

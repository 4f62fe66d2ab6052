import test_tabs { BrowserTab, css, wait }
import ./editing { copied_address, edit_copy_of, listed, open_muted, set_field, show_list }
import ./playing { card, link_to, press_rows, verdict }

with test_tabs

fn play_as(tab: BrowserTab, title: Str, wanted: Int) {
  tab.type("Title", title)
  set_field(tab, 2, "Jar wants", "{wanted}")
  tab.click("Play it")
}

test "orders that match are listed once, and one that's removed keeps its presses and best" {
  tab = edit_copy_of(2)
  play_as(tab, "One", 3)
  press_rows(tab, [3, 2, 2, 1])
  expect verdict(tab)[0] == "Order filled" and card(tab) == "One, 4, 3, 4"
  tab.click("Order 2")
  expect card(tab) == "What Is Left, 0, 3"
  for (title, wanted) in [("Two", 2), ("Three", 3)] {
    tab.click("Make an order")
    play_as(tab, title, wanted)
  }

  expect card(tab) == "Three, 0, 3, 4"
  tab.click("Copy link")
  press_rows(tab, [1])
  tab.click("My orders")
  expect listed(tab) == ["Three: Par 3, Best 4", "Two: Par 2"]

  tab.click(css(".my-orders strong", text: "Two"))
  expect card(tab) == "Two, 0, 2" and not tab.is_visible("Link")
  tab.click("My orders")
  tab.click("Remove Three")
  tab.reload()
  tab.click("My orders")
  expect listed(tab) == ["Two: Par 2"]
  tab.visit(copied_address(tab))
  expect card(tab) == "Three, 1, 3, 4"
  tab.click("My orders")
  expect listed(tab) == ["Three: Par 3, Best 4", "Two: Par 2"]
}

const pinch = "solid g3 g4 g3 | jar 3x3 b9 b7 b6"

test "the open order stays open when it's removed, and off the list until it's opened again" {
  tab = open_muted(link_to(pinch, title: "Pinch"))
  tab.press("1")
  tab.click("My orders")
  tab.press_in("Remove Pinch", "enter")
  for key in ["1", "z", "r"] { tab.press(key) }
  expect tab.has_text(css(".my-orders"), "will be kept here")
  tab.press("escape")
  tab.press("2")
  tab.reload()
  expect card(tab) == "Pinch, 2, 2"
  show_list(tab)
  expect listed(tab).is_empty()
  tab.visit(link_to(pinch, title: "Pinch"))
  show_list(tab)
  expect listed(tab) == ["Pinch: Par 2"] and card(tab) == "Pinch, 2, 2"
}

test "once a made order is filled, the verdict's button and N lead to the list" {
  tab = open_muted(link_to(pinch))
  for key in ["1", "n", "1"] { tab.press(key) }
  wait(1s)
  if each(true, false) {
    tab.press("n")
  } else {
    tab.click(css(".verdict button", text: "My orders"))
  }

  expect listed(tab) == ["Untitled: Par 2, Best 2"]
}

test "an order that couldn't be listed is listed with the next move that can be saved" {
  tab = edit_copy_of(1)
  tab.set_storage_full(true)
  tab.click("Play it")
  tab.set_storage_full(false)
  tab.press("1")
  tab.reload()
  tab.click("My orders")
  expect listed(tab) == ["A First Pinch: Par 2"] and card(tab) == "A First Pinch, 1, 2"
}

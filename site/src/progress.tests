import test_tabs { css, wait }
import ./test_helpers/opening { open_muted }
import ./test_helpers/playing { card }
import ./test_helpers/storing { local_storage, roll_back_storage }

with test_tabs

const warning = "Your changes couldn't be saved on this device."

test "each order's presses are saved in this form, and an untouched order takes no room" {
  tab = open_muted()
  tab.store(:local, "played/market:2027-03-01", `{"presses":[1],"at":5}`)
  tab.store(:local, "played/feather:6", `{"presses":[1],"at":5}`)
  tab.store(:local, "cleared/feather:6", `{"presses":[],"at":5}`)
  tab.click("Today's order")
  expect card(tab).starts_with("1 March 2027, 1,")
  tab.click("Order 7")
  expect card(tab) == "Two Jars, 0, 3"
  tab.click("Order 4")
  tab.click("Order 5")
  tab.press("1")
  expect tab.stored_keys(:local).filter(key => key.starts_with("played/"))
    == ["played/feather:4", "played/feather:6", "played/market:2027-03-01"]
}

test "opening a filled order doesn't take a move that another tab has just made in it" {
  (first, second) = (open_muted(), open_muted())
  second.click("Order 2")
  for key in ["1", "1"] { first.press(key) }
  filled = local_storage(first)
  first.press("z")
  undone = first.stored(:local, "played/feather:0")

  // The second tab opens the order before it has heard of the Undo, and saves after it.
  roll_back_storage(first, filled, is_heard: true)
  second.click("Order 1")
  expect card(second) == "A First Pinch, 0, 2, 2"
  expect second.stored(:local, "played/feather:0") == (filled.get("played/feather:0") else none)
  first.store(:local, "played/feather:0", undone)
  second.reload()
  expect card(second) == "A First Pinch, 1, 2, 2"
}

test "presses that couldn't be saved are told of, and don't replace another tab's later ones" {
  (first, second) = (open_muted(), open_muted())
  first.press("2")
  first.set_storage_full(true)
  first.press("1")
  expect first.has_text(css("body"), warning)
  first.set_storage_full(false)
  wait(1s)
  second.press("1")
  first.click("Order 2")
  expect first.count(css(".toast")) == 0
  first.click("Order 1")
  expect card(first) == "A First Pinch, 1, 2"
}

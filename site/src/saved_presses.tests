// The open order and each order's presses, through reloads, other tabs and full storage.
import test_tabs { css, open_tab, wait }
import ./test_helpers/opening { open_muted }
import ./test_helpers/playing { caption, card, feathers, jars, press_rows, scores, stack, verdict }
import ./test_helpers/storing { local_storage, roll_back_storage }

with test_tabs

const warning = "Your changes couldn't be saved on this device."

test "a reload keeps the order, its presses and the painting" {
  tab = open_tab("/")
  press_rows(tab, [1, 1])
  tab.click("Order 7")
  press_rows(tab, [2])
  tab.click("Order 7")
  tab.reload()
  expect tab.is_visible("Two Jars") and scores(tab) == ["1", "3"]
  expect stack(tab, 3) == ["13", "5", "6"] and jars(tab) == ["1/1", "0/2"]
  expect feathers(tab, "perfect") == ["1"]
  tab.click("Undo")
  tab.reload()
  expect stack(tab, 3) == ["13", "11"]
}

test "an unfinished order keeps its presses while another is open" {
  tab = open_tab("/")
  tab.click("Order 7")
  press_rows(tab, [2])
  tab.click(each("Order 4", "Today's order"))
  if each(false, true) { tab.reload() }
  expect scores(tab)[0] == "0"
  tab.click("Order 7")
  expect scores(tab) == ["1", "3"] and stack(tab, 3) == ["13", "5", "6"]
}

test "a filled order outlasts a reload, starts afresh once it's left, and then keeps new presses" {
  tab = open_muted()
  press_rows(tab, [1, 1])
  tab.reload()
  expect card(tab) == "A First Pinch, 2, 2, 2" and verdict(tab)[0] == "A perfect grind"
  for label in ["Order 2", "Order 1"] { tab.click(label) }
  tab.reload()
  expect card(tab) == "A First Pinch, 0, 2, 2" and tab.is_disabled("Undo")
  press_rows(tab, [2])
  for label in ["Order 2", "Order 1"] { tab.click(label) }
  expect card(tab) == "A First Pinch, 1, 2, 2"
}

test "playing in a second tab doesn't erase the first tab's presses" {
  (first, second) = (open_tab("/"), open_tab("/"))
  first.click("Order 7")
  press_rows(first, [2])
  press_rows(second, [1])
  first.reload()
  first.click("Order 7")
  expect scores(first) == ["1", "3"]
  first.click("Order 1")
  expect scores(first) == ["1", "2"]
}

test "Z and R in an untouched tab leave its hint, and another tab's presses" {
  (first, second) = (open_tab("/"), open_tab("/"))
  press_rows(first, [2])
  second.press("h")
  second.press(each("z", "r"))
  first.reload()
  expect scores(first) == ["1", "2"]
  expect caption(second) == "Try row 1. You can finish in 2 presses, at par."
}

test "a damaged bookmark, or damaged presses, still open a game" {
  tab = open_muted(saved: [
    ("bookmark", each("nonsense", `{"open":{"feather":18}}`, `{"open":{"feather":0}}`)),
    ("played/feather:0", each("nonsense", `{"presses":[40,9],"at":5}`)),
  ])

  expect card(tab) == "A First Pinch, 0, 2"
}

test "each order's presses are saved in this form, and an untouched order takes no room" {
  tab = open_muted()
  tab.store(:local, "played/market:2027-03-01", `{"presses":[1],"at":5}`)
  tab.store(:local, "played/feather:6", `{"presses":[1],"at":5}`)
  tab.store(:local, "cleared/feather:6", `{"presses":[],"at":5}`)
  tab.click("Today's order")
  expect card(tab).starts_with("1 March 2027, 1,")
  tab.click("Order 7")
  expect card(tab) == "Two Jars, 0, 3"
  tab.click("Order 4")
  tab.click("Order 5")
  tab.press("1")
  expect tab.stored_keys(:local).filter(key => key.starts_with("played/"))
    == ["played/feather:4", "played/feather:6", "played/market:2027-03-01"]
}

test "opening a filled order doesn't take a move that another tab has just made in it" {
  (first, second) = (open_muted(), open_muted())
  second.click("Order 2")
  for key in ["1", "1"] { first.press(key) }
  filled = local_storage(first)
  first.press("z")
  undone = first.stored(:local, "played/feather:0")

  // The second tab opens the order before it has heard of the Undo, and saves after it.
  roll_back_storage(first, filled, is_heard: true)
  second.click("Order 1")
  expect card(second) == "A First Pinch, 0, 2, 2"
  expect second.stored(:local, "played/feather:0") == (filled.get("played/feather:0") else none)
  first.store(:local, "played/feather:0", undone)
  second.reload()
  expect card(second) == "A First Pinch, 1, 2, 2"
}

// Storage had no room for the press that filled the order, but had for its clearing. The clock has
// been put back since, so the next press would get the very time that was cleared.
test "a press isn't lost to the clearing of a move that was never saved" {
  tomorrow = (Clock.now() + 24h).ms()
  tab = open_muted(saved: [
    ("played/feather:0", json.fill(`{"presses": [0], "at": ?}`, tomorrow)),
    ("cleared/feather:0", json.fill(`{"presses": [], "at": ?}`, tomorrow + 1)),
  ])

  tab.press("2")
  tab.reload()
  expect card(tab) == "A First Pinch, 2, 2"
}

test "presses that couldn't be saved are told of, and don't replace another tab's later ones" {
  (first, second) = (open_muted(), open_muted())
  first.press("2")
  first.set_storage_full(true)
  first.press("1")
  expect first.has_text(css("body"), warning)
  first.set_storage_full(false)
  wait(1s)
  second.press("1")
  first.click("Order 2")
  expect first.count(css(".toast")) == 0
  first.click("Order 1")
  expect card(first) == "A First Pinch, 1, 2"
}

import test_tabs { css, open_blank_tab, open_tab }
import ./test_helpers/editing { appraisal, copied_address, set_field }
import ./test_helpers/opening { link_to, long_link_to, open_muted }
import ./test_helpers/playing { card, press_rows, verdict }
import ./test_helpers/storing { local_storage, save_position }

with test_tabs

const refusal = "This link doesn't hold an order that can be played."
const zurich = "Zürich #1 & <b>rz</b> 50%"
const stones = "solid g5 g2 g7 | jar 4x3 b8 b5 b10"

test "a link that's copied in the editor opens that order in another browser" {
  mine = open_muted()
  mine.click("Order 2")
  press_rows(mine, [1])
  mine.click("Make an order")
  set_field(mine, 2, "Jar wants", "4")
  expect appraisal(mine) == "Par 5"
  mine.type("Title", zurich)
  mine.click("Copy link")
  link = mine.copied() else ""
  expect mine.value("Link") == link and mine.is_visible("Copied.")

  // A link that's no longer the draft's isn't left showing.
  mine.type("Jar wants", "3")
  expect not mine.is_visible("Link")
  mine.click("Close")
  expect card(mine) == "What Is Left, 1, 3"

  tab = open_muted(copied_address(mine), browser: "friend")
  expect card(tab) == "{zurich}, 0, 5" and not tab.is_visible(refusal)
  press_rows(tab, [1, 3, 2, 2, 2])
  expect verdict(tab)[0] == "A perfect grind"

  // The card's link is the same one, with no presses or best in it.
  tab.click("Copy link")
  expect copied_address(tab) == copied_address(mine) and tab.copied() == tab.value("Link")
}

test "a reload stays on the latest order, and so does a link that's cut short" {
  set_time_limit(120s)
  link = each(link_to(stones, title: zurich), long_link_to(stones, title: zurich))
  tab = open_tab(link)
  press_rows(tab, [1, 3])
  tab.click("Order 3")
  press_rows(tab, [1])
  tab.reload()
  expect card(tab) == "Grit, 1, 3"
  for size in [link.size - 1, link.size - 5, "/#ord".size, "/#".size] {
    other = open_tab(link[..size])
    expect other.is_visible(refusal) and card(other) == "Grit, 1, 3"
    other.reload()
    expect not other.is_visible(refusal)
    other.close()
    tab.visit(link[..size])
    expect tab.count(css(".toast")) == 1 and card(tab) == "Grit, 1, 3"
  }

  tab.visit(link)
  expect card(tab) == "{zurich}, 2, 5" and not tab.is_visible(refusal)
}

test "a link that's unreadable, or that the editor wouldn't allow, changes nothing" {
  set_time_limit(120s)
  first = open_tab(link_to(stones, title: "Kept"))
  first.press("1")
  before = local_storage(first)
  refused = [
    "solid g3 g4 g3 | pail 3 b9 b7 b6",
    "solid g3 g4 g3 | jar 3x3 b9 b3 b6",
    "solid g2 g3 g4 g5 | solid g19 g18 g17 g16 | jar 5x2 b19 b18 b17 b16",
    "solid g4 g4 g4 g4 | jar 1x3 b19 b16 b6 b6",
    "solid g3 g4 g3 | jar 3x3 g9 g7 b6",
  ]

  links: List<Text> = if each(true, false) {
    ["/#%FF%.2", "/#AAAA.2", "/#.2"] + refused.map(columns => link_to(columns))
  } else {
    ["/#order=%FF%.end", "/#order=AAAA.end"] + refused.map(columns => long_link_to(columns))
  }

  for link in links {
    tab = open_tab(link)
    expect tab.is_visible(refusal) and card(tab) == "Kept, 1, 5" and local_storage(tab) == before
    tab.close()
  }
}

test "a link to the open order gives it a new title, and starts it afresh only if it's filled" {
  tab = open_tab(link_to(stones, title: " \u{3000}"))
  expect card(tab) == "Untitled, 0, 5"
  press_rows(tab, [1, 3])
  tab.click("Start over")
  tab.visit(link_to(stones, title: "Again"))
  tab.click("Undo")
  expect card(tab) == "Again, 2, 5"
  tab.reload()
  expect card(tab) == "Again, 2, 5"
  press_rows(tab, [2, 2, 2])
  tab.visit(link_to(stones, title: "Again"))
  expect card(tab) == "Again, 0, 5, 5"
}

// This is what's left when storage has room for the last press, but not for the best.
test "a link doesn't cost the order that came back filled its feather" {
  tab = open_blank_tab()
  save_position(tab, :feather(0), [0, 0])
  tab.visit(link_to(stones))
  expect card(tab) == "Untitled, 0, 5" and tab.is_visible("1 of 18 painted, 1 gilded")
}

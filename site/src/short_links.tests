// Sending an order by a short link, and what becomes of those that were sent by a long one.
import json
import test_tabs { BrowserTab, css }
import ./test_helpers/editing {
  appraisal, copied_address, edit_copy_of, listed, set_field, show_list,
}
import ./test_helpers/opening { is_short, link_b, long_link_b, open_muted }
import ./test_helpers/playing { card, press_rows, verdict }
import ./test_helpers/spelling { drafted }

with test_tabs

fn copy_short_link(tab: BrowserTab) -> Text {
  tab.click("Copy link")
  expect tab.copied() == tab.value("Link")
  address = copied_address(tab)
  expect address.starts_with("/#") and is_short(address[2..])
  address
}

fn expect_to_open(link: Str, title: Str, perfect_rows: [Int]) {
  tab = open_muted(link, browser: "friend")
  expect tab.texts(css(".eyebrow")) == ["A painter's own order"]
  expect card(tab) == "{title}, 0, {perfect_rows.size}"
  press_rows(tab, perfect_rows)
  expect verdict(tab)[0] == "A perfect grind" and tab.count(css(".feather.unfilled")) == 18
}

test "a copy of the first order has a short link" {
  expect_to_open(copy_short_link(edit_copy_of(1)), "A First Pinch", [1, 1])
}

test "a copy of the last order has the same short link in the editor and on its card" {
  tab = edit_copy_of(18)
  link = copy_short_link(tab)
  tab.click("Play it")
  expect not tab.is_visible("Link") and copy_short_link(tab) == link
  expect_to_open(link, "The Masterpiece", [3, 3, 1, 2, 1, 4, 4, 4])
}

test "a full mortar with the longest title has a short link" {
  title = "Five columns, twenty lumps, and one jar!"
  stones = "solid g8 g4 g6 g5 | solid g7 g7 g9 g6 | pail 5 g7 g6 g8 g8 | solid g5 g5 g5 g5 | jar 3x3 b13 b8 b8 b5"
  tab = open_muted()
  tab.store(:local, "draft", json.encode(drafted(stones)))
  tab.click("Make an order")
  tab.type("Title", title)
  expect_to_open(copy_short_link(tab), title, [1, 2, 3, 4])
}

test "a title with symbols has a short link, and so does none at all" {
  (typed, shown) =
    each(("Zürich #1 & <b>rz</b> 50%", "Zürich #1 & <b>rz</b> 50%"), ("", "Untitled"))
  tab = edit_copy_of(2)
  set_field(tab, 2, "Jar wants", "4")
  before = copy_short_link(tab)
  tab.type("Title", typed)
  link = copy_short_link(tab)
  expect link != before
  expect_to_open(link, shown, [1, 3, 2, 2, 2])
}

test "a title that no short link could hold is still sent whole" {
  title = "天地玄黃宇宙洪荒日月盈昃辰宿列張寒來暑往秋收冬藏閏餘成歲律呂調陽雲騰致雨露結為霜"
  tab = edit_copy_of(1)
  tab.type("Title", title)
  expect appraisal(tab) == "Par 2"
  tab.click("Copy link")
  expect tab.copied() == tab.value("Link")
  expect_to_open(copied_address(tab), title, [1, 1])
}

test "a long link's order gives a short link, which shares its presses and its place in the list" {
  tab = open_muted(long_link_b)
  expect tab.is_visible("A painter's own order") and card(tab) == "What Is Left, 0, 3"
  press_rows(tab, [1, 3])
  expect copy_short_link(tab) == link_b
  tab.click("Order 3")
  tab.visit(link_b)
  expect card(tab) == "What Is Left, 2, 3"
  press_rows(tab, [2])
  expect verdict(tab)[0] == "A perfect grind"
  show_list(tab)
  expect listed(tab) == ["What Is Left: Par 3, Best 3"]
}

import test_tabs { BrowserTab, css, open_blank_tab }
import ./test_helpers/editing { appraisal, edit_copy_of, set_field, sketched }
import ./test_helpers/opening { link_to, open_muted }
import ./test_helpers/playing { card }

with test_tabs

test "the first draft is a copy, its par follows each change, and it outlasts a reload" {
  tab = edit_copy_of(1)
  expect tab.value("Title") == "A First Pinch" and appraisal(tab) == "Par 2"
  expect sketched(tab) == "solid g3 g4 g3 | jar 3x3 b9 b7 b6"
  set_field(tab, 2, "Jar wants", "5")
  expect appraisal(tab) == "Par 3"
  tab.type("Size in row 3", "5")
  expect appraisal(tab) == "Par 4"
  tab.click("Close")
  tab.reload()
  tab.click("Make an order")
  expect sketched(tab) == "solid g3 g4 g3 | jar 5x3 b9 b7 b5" and appraisal(tab) == "Par 4"
  tab.click("Play it")
  expect card(tab) == "A First Pinch, 0, 4" and not tab.is_visible("Play it")
  expect tab.is_visible("A painter's own order")
}

test "a draft has the starting stones, and neither another order nor a link changes it" {
  tab = open_muted()
  tab.click("Order 2")
  tab.press("1")
  tab.click("Make an order")
  tab.press("escape")
  expect card(tab) == "What Is Left, 1, 3"
  tab.click("Order 3")
  tab.click("Make an order")
  tab.visit(link_to("solid g2 | jar 1x2 b4"))
  tab.click("Make an order")
  expect sketched(tab) == "solid g5 g2 g7 | jar 3x3 b8 b5 b10"
  tab.click("Copy the open order")
  expect tab.value("Title") == "Untitled" and sketched(tab) == "solid g2 | jar 1x2 b4"
}

fn expect_refusal(tab: BrowserTab, reason: Str) {
  expect appraisal(tab) == reason and tab.is_disabled("Play it") and tab.is_disabled("Copy link")
}

test "a draft with a falling lump, no jar or no way to fill it can't be played" {
  tab = edit_copy_of(1)
  set_field(tab, 2, "Size in row 2", "3")
  expect_refusal(tab, "A lump in column 2 would fall through its sieve.")
  tab.type("Floor", "Pail")
  expect sketched(tab) == "solid g3 g4 g3 | pail 3 b9 b3 b6"
  expect_refusal(tab, "Add a jar.")
  tab.click("Copy the open order")
  tab.type("Color in row 1", "Gray")
  expect appraisal(tab) == "Par 2" and tab.is_enabled("Play it") and tab.is_enabled("Copy link")
  tab.type("Color in row 2", "Gray")
  expect_refusal(tab, "This order can't be filled.")
}

test "a pail and a jar hand on their sieve, and a solid floor doesn't" {
  tab = edit_copy_of(1)
  set_field(tab, 2, "Floor", "Pail")
  expect tab.value("Sieve") == "3" and appraisal(tab) == "Add a jar."
  tab.type("Floor", "Jar")
  expect (tab.value("Sieve"), tab.value("Jar wants"), appraisal(tab)) == ("3", "1", "Par 1")
  for floor in ["Solid", "Jar"] { tab.type("Floor", floor) }
  expect (tab.value("Sieve"), tab.value("Jar wants"), appraisal(tab)) == ("2", "1", "Par 2")
}

fn set_lumps(tab: BrowserTab, column: Int, color: Str, sizes: [Int]) {
  tab.click("Column {column}")
  while tab.is_enabled("Add a lump") { tab.click("Add a lump") }
  for row, size in sizes {
    tab.type("Color in row {row + 1}", color)
    tab.type("Size in row {row + 1}", "{size}")
  }
}

test "nor can one whose heap grows too tall, or that has too many positions" {
  set_time_limit(120s)
  tab = edit_copy_of(1)
  set_lumps(tab, 1, "Gray", [4, 4, 4, 4])
  set_lumps(tab, 2, "Blue", [19, 15, 6, 6])
  tab.type("Jar wants", "1")
  expect appraisal(tab) == "Par 3"
  tab.type("Size in row 2", "16")
  expect_refusal(tab, "The heap could grow past nine rows.")

  set_lumps(tab, 1, "Gray", [2, 3, 4, 5])
  tab.click("Add a column")
  set_lumps(tab, 2, "Gray", [19, 18, 17, 16])
  set_lumps(tab, 3, "Blue", [19, 18, 17, 16])
  tab.type("Sieve", "2")
  tab.type("Jar wants", "5")
  expect sketched(tab) == "solid g2 g3 g4 g5 | solid g19 g18 g17 g16 | jar 5x2 b19 b18 b17 b16"
  expect_refusal(tab, "There are too many ways to grind this.")
}

test "columns and lumps are added and removed where they're chosen, up to the limits" {
  tab = edit_copy_of(1)
  expect tab.is_disabled("Remove column")
  for row in [2, 1] { tab.click("Remove the lump in row {row}") }
  expect tab.is_disabled("Remove the lump in row 1")
  for _ in 0..3 { tab.click("Add a column") }
  expect tab.is_disabled("Add a column") and tab.is_visible("Column 4 of 5")
  tab.type("Floor", "Pail")
  tab.type("Sieve", "5")
  set_field(tab, 2, "Floor", "Jar")
  tab.click("Column 5")
  tab.click("Add a lump")
  expect tab.is_disabled("Add a lump")
  expect sketched(tab) == "solid g3 | jar 1x2 g7 | solid g7 | pail 5 g7 | jar 3x3 b9 b7 b6 b7"
  tab.click("Remove column")
  tab.click("Column 1")
  tab.click("Remove column")
  expect sketched(tab) == "jar 1x2 g7 | solid g7 | pail 5 g7"
}

test "a title is cut to 40 characters, and a blank one is Untitled" {
  tab = edit_copy_of(1)
  tab.type("Title", "🦚".repeat(39) + "abc")
  expect tab.value("Title") == "🦚".repeat(39) + "a"
  tab.type("Title", "  ")
  tab.click("Play it")
  expect card(tab) == "Untitled, 0, 2"
}

test "the editor works by keyboard, and the game's keys do nothing behind it" {
  tab = open_muted()
  tab.press("2")
  tab.press_in("Make an order", "enter")
  tab.press_in("Column 2", each("enter", "space"))
  tab.press_in("Remove the lump in row 3", "enter")
  for key in ["1", "z", "ctrl+z", "r", "h"] { tab.press(key) }
  tab.press_in("Add a lump", "enter")
  tab.press("enter")
  for key in ["1", "z", "ctrl+z", "r", "h"] { tab.press(key) }
  expect sketched(tab) == "solid g3 g4 g3 | jar 3x3 b9 b7 b7 b7"
  tab.press("escape")
  expect card(tab) == "A First Pinch, 1, 2" and tab.count(css(".advised")) == 0
  tab.press("1")
  expect card(tab) == "A First Pinch, 2, 2"
}

test "a draft can be changed while storage is full, and is saved with the next change" {
  tab = open_muted()
  tab.set_storage_full(true)
  tab.click("Make an order")
  set_field(tab, 2, "Jar wants", "5")
  expect appraisal(tab) == "Par 3"
  tab.set_storage_full(false)
  tab.type("Size in row 3", "5")
  tab.reload()
  tab.click("Make an order")
  expect sketched(tab) == "solid g3 g4 g3 | jar 5x3 b9 b7 b5"
}

test "two tabs share the draft, even when one removes the column that the other has chosen" {
  (first, second) = (edit_copy_of(6), edit_copy_of(1))
  first.click("Column 3")
  second.click("Remove column")
  first.type("Jar wants", "1")
  expect sketched(second) == "solid g10 g11 | jar 1x4 g8 b8"
}

test "the widest draft fits a phone, and its columns can be tapped" {
  (width, height) = each((320, 600), (390, 760))
  tab = open_blank_tab()
  tab.add_touch_screen()
  tab.resize(width, height)
  tab.visit("/")
  tab.tap("Order 18")
  tab.tap("Make an order")
  tab.tap("Column 5")
  tab.tap("Add a lump")
  expect sketched(tab).ends_with("jar 2x4 b18 b14 b19 b7")
  expect not tab.overflows_horizontally(css(".editor, .desk, .editor footer"))
  for box in tab.bounding_boxes(css(".editor, .appraisal, .editor footer button")) {
    expect box.x >= 0.0 and box.x + box.width <= F64(width) and box.y + box.height <= F64(height)
  }

  expect tab.bounding_box("Column 5").width >= 44.0
}

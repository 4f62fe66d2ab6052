// Where things end up on the screen, as Chromium lays them out.
import json
import test_tabs { BrowserTab, css, wait }
import ./choice { Choice }
import ./orders { orders }
import ./test_helpers/opening { link_to, open_muted }
import ./test_helpers/playing { caption, card, stack }
import ./test_helpers/solving { route_for }
import ./test_helpers/storing { market_day, resume }

with test_tabs

// The two sizes at which a verdict has to be seen without scrolling.
fn each_window() -> (Int, Int) { each((1280, 800), (390, 760)) }

fn expect_a_clear_verdict(tab: BrowserTab, width: Int, height: Int) {
  verdict = tab.bounding_box(css(".verdict"))
  drawn = tab.bounding_boxes(css(".stone, .jar .edge, .tag"))
  expect drawn.filter(box => box.overlaps(verdict)).is_empty()
  for box in drawn + [verdict] {
    expect box.x >= 0.0 and box.x + box.width <= F64(width)
    expect box.y >= 0.0 and box.y + box.height <= F64(height)
  }
}

test "the verdict leaves all twenty of the last order's stones in sight" {
  (width, height) = each_window()
  tab = open_muted(window: (width, height))
  tab.click("Order 18")
  for row in [3, 3, 1, 2, 1, 4, 4, 4] { tab.press("{row}") }
  wait(2s)
  expect tab.count(css(".stack .stone")) == 20 and stack(tab, 3).last() == "7"
  expect_a_clear_verdict(tab, width, height)
}

// The peacock is finished, which makes the verdict its tallest. The days have three columns and
// four.
test "every filled order's verdict is on the screen, and covers nothing" {
  set_time_limit(240s)
  (width, height) = each_window()
  tab = open_muted(window: (width, height))
  bests = Map.of(orders, order => (copy order.title, order.par))
  tab.store(:local, "record", "\{\"fewest\":{json.encode(bests)}\}")
  feathers = List.filled_by(orders.size, index => Choice.feather(index))
  for choice in feathers + [market_day("2027-03-01"), market_day("2028-02-29")] {
    resume(tab, choice, route_for(choice.order().mortar()))
    expect_a_clear_verdict(tab, width, height)
  }
}

test "a spoiled or stuck order's verdict covers nothing, not even a hint" {
  set_time_limit(120s)
  (width, height) = each_window()
  tab = open_muted(window: (width, height))
  endings: List<(Choice, List<Size>)> = [
    (:feather(1), [1, 1, 1, 1, 1, 0]),
    (:feather(2), [0, 0, 0]),
    (market_day("2027-01-08"), [1]),
  ]
  for (choice, presses) in endings {
    resume(tab, choice, presses)
    expect_a_clear_verdict(tab, width, height)
    tab.press("h")
    expect caption(tab).contains("Undo")
    expect not tab.bounding_box(css(".caption")).overlaps(tab.bounding_box(css(".verdict")))
    expect_a_clear_verdict(tab, width, height)
  }
}

test "a made order's verdict is on the screen and covers nothing, even under the longest title" {
  (width, height) = each_window()
  tab = open_muted(window: (width, height))
  tab.visit(link_to("solid g4 g4 g4 g4 | jar 1x3 b19 b15 b6 b6", title: "W".repeat(40)))
  for row in [1, 3, 4, 2, 3, 4] { tab.press("{row}") }
  wait(2s)
  expect stack(tab, 2).size == 9
  expect_a_clear_verdict(tab, width, height)
  tab.click("Copy link")
  expect_a_clear_verdict(tab, width, height)
  expect not tab.overflows_horizontally(css("html, .order"))
  tab.press_in(css(".order button", text: "My orders"), "enter")
  expect not tab.overflows_horizontally(css(".my-orders, .my-orders li"))
}

test "the titles in My orders line up on the left, and each entry says that it opens" {
  (width, height) = each_window()
  tab = open_muted(window: (width, height))
  for order in [1, 2, 18] {
    for label in ["Order {order}", "Make an order", "Copy the open order", "Play it"] {
      tab.click(label)
    }
  }

  tab.click("My orders")
  wait(1s)
  left = tab.bounding_box(css(".my-orders ul")).x
  titles = tab.bounding_boxes(css(".my-orders bdi"))
  expect titles.size == 3 and titles.all(title => title.x == titles[0].x)
  expect left < titles[0].x < left + 16.0
  expect tab.texts(css(".my-orders button .open")) == ["Open", "Open", "Open"]
  tab.click(css(".my-orders strong", text: "What Is Left"))
  expect card(tab) == "What Is Left, 0, 3" and not tab.is_visible(css(".my-orders"))
}

fn expect_clear_numbers(tab: BrowserTab, within: Str = ".stage") {
  numbers = tab.bounding_boxes(css("{within} .stone text"))
  flecks = tab.bounding_boxes(css("{within} .fleck"))
  expect flecks.filter(fleck => numbers.any(number => number.overlaps(fleck))).is_empty()
}

test "no fleck lies on the 2+11 that the last order forecasts" {
  tab = open_muted(window: (1280, 800))
  tab.click("Order 18")
  tab.hover("Press row 3")
  expect stack(tab, 2).last() == "2+11"
  expect_clear_numbers(tab)
}

// Between them, these have stones of every width, in heaps that are low and tall.
test "no fleck lies on a number, all the way through any order, or in the help" {
  set_time_limit(240s)
  tab = open_muted(window: (1280, 800))
  tab.set_reduced_motion(true)
  for index, order in orders {
    tab.click("Order {index + 1}")
    for row in route_for(order.mortar()) {
      tab.hover("Press row {row + 1}")
      expect_clear_numbers(tab)
      tab.press("{row + 1}")
    }

    expect_clear_numbers(tab)
  }

  tab.click("How to play")
  expect_clear_numbers(tab, within: ".help")
}

// A feather that's turned has a box that's wider than its eye, but two of them stand upright.
fn expect_readable_feathers(tab: BrowserTab, width: Int, height: Int) {
  expect (tab.bounding_boxes(css(".eye")).map(box => box.width).min() else 0.0) >= 20.0
  for box in tab.bounding_boxes(css(".stage, .controls button")) {
    expect box.x >= 0.0 and box.x + box.width <= F64(width)
    expect box.y >= 0.0 and box.y + box.height <= F64(height)
  }
}

test "the peacock can be read on a short laptop screen, under a made order's card or a day's" {
  tab = open_muted(window: (1366, 625))
  for label in ["Order 2", "Make an order"] { tab.click(label) }
  tab.type("Title", "A puzzle for my dear friend Alexandria")
  for label in ["Play it", "Copy link"] { tab.click(label) }
  expect_readable_feathers(tab, 1366, 625)
  tab.click("Today's order")
  expect_readable_feathers(tab, 1366, 625)
}

// A link's title may have line breaks, or the widest characters that there are.
test "any order leaves the peacock readable, and the mortar in sight even when scrolled to it" {
  set_time_limit(240s)
  (width, height) = each((1366, 625), (1366, 720), (1920, 625), (2560, 1300))
  tab = open_muted(window: (width, height))
  for order in 1..=orders.size {
    tab.click("Order {order}")
    expect_readable_feathers(tab, width, height)
  }

  tab.click("Today's order")
  expect_readable_feathers(tab, width, height)
  for title in ["", "W".repeat(40), "🦚".repeat(40), "﷽".repeat(40), "a\n".repeat(20)] {
    tab.visit(link_to("solid g2 | jar 1x2 b4", title: title))
    tab.click("Copy link")
    expect_readable_feathers(tab, width, height)
    tab.scroll_by(css(".controls"), 0.0, 2000.0)
    wait(1s)
    expect_readable_feathers(tab, width, height)
    peacock = tab.bounding_box(css("figure"))
    expect peacock.y + peacock.height <= F64(height)
    tab.scroll_by(css(".controls"), 0.0, -2000.0)
    wait(1s)
  }
}

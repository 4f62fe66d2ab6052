import test_tabs { css, open_blank_tab, open_tab }
import time
import ./market
import ./test_helpers/playing { caption, feathers, jars, press_rows, scores, stack, verdict }
import ./test_helpers/solving { route_for }
import ./test_helpers/storing { lose_local_bests, resume }

with test_tabs

test "filling an order paints its feather, par gilds it, and a worse grind takes nothing away" {
  tab = open_tab("/")
  expect feathers(tab, "unfilled").size == 18
  press_rows(tab, [2, 1, 3])
  expect feathers(tab, "filled") == ["1"] and scores(tab) == ["3", "2", "3"]
  expect tab.is_visible("1 of 18 painted, 0 gilded")
  tab.click("Start over")
  press_rows(tab, [1, 1])
  tab.click("Start over")
  press_rows(tab, [2, 1, 3])
  expect feathers(tab, "perfect") == ["1"] and scores(tab) == ["3", "2", "2"]
  expect tab.is_visible("1 of 18 painted, 1 gilded")
}

test "grit is forecast, spoils the jar, paints nothing, and can be taken back" {
  tab = open_tab("/")
  tab.click("Order 3")
  press_rows(tab, [1, 1])
  tab.hover("Press row 1")
  expect caption(tab) == "Row 1 breaks gray 7 into 3+4. Grit would fall into a jar!"
  expect tab.texts(css(".gain")) == ["grit!"]
  press_rows(tab, [1])
  expect jars(tab) == ["grit"] and verdict(tab)[0] == "Grit in the jar"
  expect feathers(tab, "unfilled").size == 18
  tab.click("Take it back")
  expect jars(tab) == ["3/4"] and stack(tab, 2) == ["7", "8"]
}

test "dust is forecast and doesn't count, which can leave an order stuck" {
  tab = open_tab("/")
  tab.click("Order 2")
  press_rows(tab, [2])
  tab.hover("Press row 2")
  expect caption(tab) == "Row 2 breaks blue 10 into 2+8."
  expect tab.texts(css(".gain")) == ["dust"]
  press_rows(tab, [2, 2, 2, 2, 1])
  expect jars(tab) == ["2/3"] and stack(tab, 2) == ["5"]
  expect verdict(tab)[0] == "Nothing left to break"
}

test "a reload keeps the order, its presses and the painting" {
  tab = open_tab("/")
  press_rows(tab, [1, 1])
  tab.click("Order 7")
  press_rows(tab, [2])
  tab.click("Order 7")
  tab.reload()
  expect tab.is_visible("Two Jars") and scores(tab) == ["1", "3"]
  expect stack(tab, 3) == ["13", "5", "6"] and jars(tab) == ["1/1", "0/2"]
  expect feathers(tab, "perfect") == ["1"]
  tab.click("Undo")
  tab.reload()
  expect stack(tab, 3) == ["13", "11"]
}

test "two tabs play their own games, and paint the same peacock" {
  (first, second) = (open_tab("/"), open_tab("/"))
  second.click("Order 6")
  press_rows(first, [1])
  press_rows(second, [1])
  press_rows(first, [1])
  press_rows(second, [2])
  expect first.is_visible("A First Pinch")
  expect feathers(first, "perfect") == ["6", "1"] and feathers(second, "perfect") == ["6", "1"]
}

test "an unfinished order keeps its presses while another is open" {
  tab = open_tab("/")
  tab.click("Order 7")
  press_rows(tab, [2])
  tab.click(each("Order 4", "Today's order"))
  if each(false, true) { tab.reload() }
  expect scores(tab)[0] == "0"
  tab.click("Order 7")
  expect scores(tab) == ["1", "3"] and stack(tab, 3) == ["13", "5", "6"]
}

test "playing in a second tab doesn't erase the first tab's presses" {
  (first, second) = (open_tab("/"), open_tab("/"))
  first.click("Order 7")
  press_rows(first, [2])
  press_rows(second, [1])
  first.reload()
  first.click("Order 7")
  expect scores(first) == ["1", "3"]
  first.click("Order 1")
  expect scores(first) == ["1", "2"]
}

test "Z and R in an untouched tab leave its hint, and another tab's presses" {
  (first, second) = (open_tab("/"), open_tab("/"))
  press_rows(first, [2])
  second.press("h")
  second.press(each("z", "r"))
  first.reload()
  expect scores(first) == ["1", "2"]
  expect caption(second) == "Try row 1. You can finish in 2 presses, at par."
}

// This is what's left when storage has room for the last press, but not for the best.
test "an order that comes back filled gets its feather" {
  tab = open_tab("/")
  resume(tab, :feather(0), [0, 0])
  expect verdict(tab)[0] == "A perfect grind" and feathers(tab, "perfect") == ["1"]
  tab.click("Next order")
  tab.reload()
  expect feathers(tab, "perfect") == ["1"]
}

test "a best that couldn't be saved is saved with the next move that can be" {
  tab = open_tab("/")
  tab.set_storage_full(true)
  press_rows(tab, [1, 1])
  tab.set_storage_full(false)
  tab.click("Next order")
  if each(false, true) { lose_local_bests(tab) }
  tab.reload()
  expect tab.is_visible("What Is Left") and feathers(tab, "perfect") == ["1"]
}

test "a damaged list of bests hides only those that weren't backed up" {
  tab = open_tab("/")
  press_rows(tab, [1, 1])
  tab.click("Order 2")
  tab.store(:local, "record", `{"fewest":{"Grit":4,"Two Jars":"three"}}`)
  tab.reload()
  expect tab.is_visible("1 of 18 painted, 1 gilded")
}

test "playing every order in turn finishes the peacock" {
  set_time_limit(240s)
  tab = open_tab("/")
  for order in orders {
    expect tab.is_visible(order.title)
    route = route_for(order.mortar())
    press_rows(tab, route.map(row => row + 1))
    expect tab.is_visible("The peacock is finished!") == (order.title == "The Masterpiece")
    tab.click(css(".verdict button"))
  }

  expect tab.texts(css(".finished figcaption")) == ["Finished! 18 of 18 painted, 18 gilded"]
  expect tab.texts(css(".eyebrow")) == ["Market day"]
}

test "today's order survives a reload, paints no feather, and leads to the day before" {
  tab = open_blank_tab()
  tab.set_time_zone("UTC")
  tab.visit("/")
  today = time.date(Clock.now())
  order = market.order_for(today)
  route = route_for(order.mortar()).map(row => row + 1)
  tab.click("Today's order")
  press_rows(tab, route[..1])
  tab.reload()
  tab.click("Today's order")
  expect tab.is_visible(order.title) and scores(tab) == ["1", "{order.par}"]
  press_rows(tab, route[1..])
  expect verdict(tab)[0] == "A perfect grind" and feathers(tab, "unfilled").size == 18
  tab.click("The day before")
  expect tab.is_visible(market.order_for(today.plus_days(-1) else today).title)
}

// The test's clock starts just after 09:00 UTC on 1 March, when it's 23:00 the day before in
// Hawaii.
test "today is the player's own date, and has the same stones in every time zone" {
  (zone, title, hammers) = each(
    ("UTC", "1 March 2027", "4 3 7"),
    ("Asia/Tokyo", "1 March 2027", "4 3 7"),
    ("Pacific/Honolulu", "28 February 2027", "2 4 6"),
  )

  tab = open_blank_tab()
  tab.set_time_zone(zone)
  tab.visit("/")
  tab.click("Today's order")
  expect tab.is_visible(title) and stack(tab, 1).join(" ") == hammers
}

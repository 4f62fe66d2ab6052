// Opening today's order. Going on from there to other days is in choice.tests.
import test_tabs { open_blank_tab }
import time
import ./market
import ./test_helpers/playing { feathers, press_rows, scores, stack, verdict }
import ./test_helpers/solving { route_for }

with test_tabs

test "today's order survives a reload, paints no feather, and leads to the day before" {
  tab = open_blank_tab()
  tab.set_time_zone("UTC")
  tab.visit("/")
  today = time.date(Clock.now())
  order = market.order_for(today)
  route = route_for(order.mortar()).map(row => row + 1)
  tab.click("Today's order")
  press_rows(tab, route[..1])
  tab.reload()
  tab.click("Today's order")
  expect tab.is_visible(order.title) and scores(tab) == ["1", "{order.par}"]
  press_rows(tab, route[1..])
  expect verdict(tab)[0] == "A perfect grind" and feathers(tab, "unfilled").size == 18
  tab.click("The day before")
  expect tab.is_visible(market.order_for(today.plus_days(-1) else today).title)
}

// The test's clock starts just after 09:00 UTC on 1 March, when it's 23:00 the day before in
// Hawaii.
test "today is the player's own date, and has the same stones in every time zone" {
  (zone, title, hammers) = each(
    ("UTC", "1 March 2027", "4 3 7"),
    ("Asia/Tokyo", "1 March 2027", "4 3 7"),
    ("Pacific/Honolulu", "28 February 2027", "2 4 6"),
  )

  tab = open_blank_tab()
  tab.set_time_zone(zone)
  tab.visit("/")
  tab.click("Today's order")
  expect tab.is_visible(title) and stack(tab, 1).join(" ") == hammers
}

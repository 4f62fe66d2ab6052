import test_tabs { css, open_tab }
import ./test_helpers/opening { open_muted }
import ./test_helpers/playing { card, feathers, press_rows, scores }
import ./test_helpers/solving { route_for }

with test_tabs

test "filling an order paints its feather, par gilds it, and a worse grind takes nothing away" {
  tab = open_tab("/")
  expect feathers(tab, "unfilled").size == 18
  press_rows(tab, [2, 1, 3])
  expect feathers(tab, "filled") == ["1"] and scores(tab) == ["3", "2", "3"]
  expect tab.is_visible("1 of 18 painted, 0 gilded")
  tab.click("Start over")
  press_rows(tab, [1, 1])
  tab.click("Start over")
  press_rows(tab, [2, 1, 3])
  expect feathers(tab, "perfect") == ["1"] and scores(tab) == ["3", "2", "2"]
  expect tab.is_visible("1 of 18 painted, 1 gilded")
}

test "N goes round from the last order to the first that's unfilled" {
  tab = open_muted()
  press_rows(tab, [2, 1, 3])
  tab.click("Order 18")
  press_rows(tab, [3, 3, 1, 2, 1, 4, 4, 4])
  tab.press("n")
  expect tab.is_visible("Order 2 of 18") and card(tab) == "What Is Left, 0, 3"
  expect tab.is_visible("2 of 18 painted, 1 gilded")
}

test "playing every order in turn finishes the peacock" {
  set_time_limit(240s)
  tab = open_tab("/")
  for order in orders {
    expect tab.is_visible(order.title)
    route = route_for(order.mortar())
    press_rows(tab, route.map(row => row + 1))
    expect tab.is_visible("The peacock is finished!") == (order.title == "The Masterpiece")
    tab.click(css(".verdict button"))
  }

  expect tab.texts(css(".finished figcaption")) == ["Finished! 18 of 18 painted, 18 gilded"]
  expect tab.texts(css(".eyebrow")) == ["Market day"]
}

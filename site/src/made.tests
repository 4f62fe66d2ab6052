// Playing an order that a player made.
import test_tabs { css, open_tab }
import ./test_helpers/playing { caption, press_rows, scores, verdict }
import ./test_helpers/spelling { drafted }
import ./test_helpers/storing { resume }

with test_tabs

test "a made order is played, hinted and saved like any other, and paints no feather" {
  tab = open_tab("/")
  resume(tab, :made(drafted("solid g3 g4 g3 | jar 5x3 b9 b7 b5", title: "A First Pinch")))
  expect tab.texts(css(".eyebrow, .order h2")) == ["A painter's own order", "A First Pinch"]
  tab.click("Hint")
  expect caption(tab).ends_with("You can finish in 4 presses, at par.")
  press_rows(tab, [1, 2])
  tab.reload()
  expect scores(tab) == ["2", "4"]
  press_rows(tab, [3, 1])
  expect verdict(tab)[0] == "A perfect grind" and scores(tab) == ["4", "4", "4"]
  expect tab.count(css(".feather.unfilled")) == 18
  tab.click("Order 1")
  expect scores(tab) == ["0", "2"]
}

test "a saved order that has no par isn't opened" {
  tab = open_tab("/")
  resume(tab, :made(drafted("solid g3 g4 g3 | jar 3x3 g9 g7 b6", title: "A First Pinch")))
  expect tab.texts(css(".eyebrow")) == ["Order 1 of 18"] and scores(tab) == ["0", "2"]
}

test "the help tells of making, sending and listing orders" {
  tab = open_tab("/")
  tab.click("How to play")
  for name in ["Make an order", "Copy link", "My orders"] {
    expect tab.has_text(css(".help"), name)
  }
}

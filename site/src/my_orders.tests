import test_tabs { BrowserTab, css, wait }
import ./test_helpers/editing { copied_address, edit_copy_of, listed, set_field, show_list }
import ./test_helpers/opening { link_b, link_to, open_muted }
import ./test_helpers/playing { card, press_rows, verdict }

with test_tabs

fn play_as(tab: BrowserTab, title: Str, wanted: Int) {
  tab.type("Title", title)
  set_field(tab, 2, "Jar wants", "{wanted}")
  tab.click("Play it")
}

test "orders that match are listed once, and one that's removed keeps its presses and best" {
  tab = edit_copy_of(2)
  play_as(tab, "One", 3)
  press_rows(tab, [3, 2, 2, 1])
  expect verdict(tab)[0] == "Order filled" and card(tab) == "One, 4, 3, 4"
  tab.click("Order 2")
  expect card(tab) == "What Is Left, 0, 3"
  for (title, wanted) in [("Two", 2), ("Three", 3)] {
    tab.click("Make an order")
    play_as(tab, title, wanted)
  }

  expect card(tab) == "Three, 0, 3, 4"
  tab.click("Copy link")
  press_rows(tab, [1])
  tab.click("My orders")
  expect listed(tab) == ["Three: Par 3, Best 4", "Two: Par 2"]

  tab.click(css(".my-orders strong", text: "Two"))
  expect card(tab) == "Two, 0, 2" and not tab.is_visible("Link")
  tab.click("My orders")
  tab.click("Remove Three")
  tab.reload()
  tab.click("My orders")
  expect listed(tab) == ["Two: Par 2"]
  tab.visit(copied_address(tab))
  expect card(tab) == "Three, 1, 3, 4"
  tab.click("My orders")
  expect listed(tab) == ["Three: Par 3, Best 4", "Two: Par 2"]
}

const pinch = "solid g3 g4 g3 | jar 3x3 b9 b7 b6"

test "the open order stays open when it's removed, and off the list until it's opened again" {
  tab = open_muted(link_to(pinch, title: "Pinch"))
  tab.press("1")
  tab.click("My orders")
  tab.press_in("Remove Pinch", "enter")
  for key in ["1", "z", "r"] { tab.press(key) }
  expect tab.has_text(css(".my-orders"), "will be kept here")
  tab.press("escape")
  tab.press("2")
  tab.reload()
  expect card(tab) == "Pinch, 2, 2"
  show_list(tab)
  expect listed(tab).is_empty()
  tab.visit(link_to(pinch, title: "Pinch"))
  show_list(tab)
  expect listed(tab) == ["Pinch: Par 2"] and card(tab) == "Pinch, 2, 2"
}

test "a removed order opens in a second tab, and filling it there doesn't list it again" {
  first = open_muted(link_b)
  press_rows(first, [1])
  for label in ["My orders", "Remove What Is Left"] { first.click(label) }
  second = open_muted()
  expect card(second) == "What Is Left, 1, 3"
  press_rows(second, [3, 2])
  expect card(first) == "What Is Left, 1, 3, 3"
  expect first.has_text(css(".my-orders"), "will be kept here")
}

test "once a made order is filled, the verdict's button and N lead to the list" {
  tab = open_muted(link_to(pinch))
  for key in ["1", "n", "1"] { tab.press(key) }
  wait(1s)
  if each(true, false) {
    tab.press("n")
  } else {
    tab.click(css(".verdict button", text: "My orders"))
  }

  expect listed(tab) == ["Untitled: Par 2, Best 2"]
}

test "an order that couldn't be listed is listed with the next move that can be saved" {
  tab = edit_copy_of(1)
  tab.set_storage_full(true)
  tab.click("Play it")
  tab.set_storage_full(false)
  tab.press("1")
  tab.reload()
  tab.click("My orders")
  expect listed(tab) == ["A First Pinch: Par 2"] and card(tab) == "A First Pinch, 1, 2"
}

// The first has order 1's stones, and the first title is order 1's too. Pressing row 1 gives each
// jar one blue 3, and then two more, so two such presses fill any of them.
const made_stones: List<Text> = [pinch, "solid g3 g4 g3 | jar 2x3 b9 b7 b6"]
const pars = [2, 1, 2]
const titles: List<Text> = ["A First Pinch", "Other"]

type Which = Int where 0 <= it <= 1
type Step = link(Which, title: Which) | feather | choose(Which) | remove(Which) | press | reload
type Steps = List<(Step, Bool)> where it.size <= 8

// In the model, the made orders are 0 and 1, and order 1 is 2.
const feather = 2
data Seat { order: Int = feather, title: Text = "A First Pinch", presses: Int = 0 }

test "two tabs that open, play and remove orders agree with a plain model" (steps: Steps) {
  set_time_limit(240s)
  tabs = [open_muted(), open_muted()]
  var seats = [Seat {}, Seat {}], latest = Seat {}
  var kept = [0, 0, 0], is_filled = [false, false, false], shelf = List<(Int, Text)>()
  for (step, is_second) in steps {
    at = if is_second { 1 } else { 0 }
    tab = tabs[at]
    var opened: (Int, Text)? = none
    match step {
      :link(which, title) => {
        tab.visit(link_to(made_stones[which], title: titles[title]))
        opened = (which, copy titles[title])
      }
      :feather => {
        tab.click("Order 1")
        if seats[at].order != feather { opened = (feather, "A First Pinch") }
      }
      :choose(place) => if place < shelf.size {
        show_list(tab)
        tab.click(css(".my-orders li:nth-child({place + 1}) .entry"))
        opened = shelf[place]
      }
      :remove(place) => if place < shelf.size {
        show_list(tab)
        tab.click(css(".my-orders li:nth-child({place + 1}) .ghost"))
        tab.press("escape")
        _ = shelf.remove(place)
      }
      :press => if seats[at].presses < 2 {
        tab.press("1")
        seats[at].presses += 1
        kept[seats[at].order] = seats[at].presses
        if seats[at].presses == 2 { is_filled[seats[at].order] = true }
        latest = seats[at]
      }
      :reload => {
        tab.reload()
        seats[at] = Seat { ..latest, presses: kept[latest.order] }
      }
    }

    if opened is some((order, title)) {
      if order != seats[at].order or seats[at].presses == 2 {
        kept[order] %= 2
        seats[at].presses = kept[order]
      }

      seats[at] = Seat { ..seats[at], order, title }
      latest = seats[at]
      if order != feather {
        shelf = [(order, copy title)] + shelf.filter(it => it.0 != order)
      }
    }

    for number, seat in seats {
      (par, best) = (pars[seat.order], if is_filled[seat.order] { ", 2" } else { "" })
      expect card(tabs[number]) == "{seat.title}, {seat.presses}, {par}{best}"
      expect tabs[number].count(css(".feather.unfilled"))
        == if is_filled[feather] { 17 } else { 18 }
    }
  }

  show_list(tabs[0])
  expect listed(tabs[0]) == shelf.map(((order, title)) => {
    "{title}: Par {pars[order]}{if is_filled[order] { ", Best 2" } else { "" }}"
  })
}

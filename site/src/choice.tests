// Going from one market day to another. Tests begin at 09:00 UTC on 9 January 2027.
import clock { FakeClock }
import test_tabs { BrowserTab, css, wait }
import ./test_helpers/opening { open_muted }
import ./test_helpers/playing { card, press_rows, scores, verdict }
import ./test_helpers/storing { market_day, resume }

with test_tabs, Clock = FakeClock { ms: 1_799_485_200_000 }

fn open_todays_order(zone: Str = "UTC") -> BrowserTab {
  tab = open_muted(zone: zone)
  tab.click("Today's order")
  tab
}

test "each day goes on from where it was left, or starts afresh if it was left filled" {
  set_time_limit(120s)
  tab = open_todays_order()
  expect tab.is_disabled("Next day")
  press_rows(tab, [1])
  tab.click("Previous day")
  expect card(tab) == "8 January 2027, 0, 5"
  press_rows(tab, [1])
  tab.click("Previous day")
  expect card(tab) == "7 January 2027, 0, 6"
  tab.click("Next day")
  expect card(tab) == "8 January 2027, 1, 5"
  tab.click("Next day")
  expect card(tab) == "9 January 2027, 1, 6" and tab.is_disabled("Next day")

  tab.click("Previous day")
  press_rows(tab, [2, 2, 3, 3])
  expect verdict(tab)[0] == "A perfect grind"
  tab.click("Next day")
  tab.click("Previous day")
  expect card(tab) == "8 January 2027, 0, 5, 5"
  for _ in 0..8 { tab.click("Previous day") }
  expect card(tab) == "31 December 2026, 0, 4"
}

type Row = Int where 0 <= it <= 2
type Step = previous | next | press(Row) | reload | visit_a_feather
type Steps = List<Step> where it.size <= 6

// `back` counts the days before today. Each run ends by walking forward to today again. No day
// gets over three presses, which is too few to fill one.
test "any walk keeps each day's presses, and stops at today" (steps: Steps) {
  set_time_limit(240s)

  // This makes it 19 October 2026, since the orders of the 16th to the 19th are quick to make.
  Clock.jump_after(1s, -82 * 24h)
  wait(2s)
  tab = open_todays_order()
  var back = 0, made = Map<Int, Int>()
  for step in steps + List.filled(steps.count(it => it == :previous), Step.next) {
    match step {
      :previous => {
        tab.click("Previous day")
        back += 1
      }
      :next => if back > 0 {
        tab.click("Next day")
        back -= 1
      }
      :press(row) => if (made.get(back) else 0) < 3 {
        tab.press("{row + 1}")
        made[back] = scores(tab)[0].to_int() else panic("it's a count")
      }
      :reload => tab.reload()
      :visit_a_feather => {
        tab.click("Order 1")
        expect not tab.is_visible("Previous day") and not tab.is_visible("Next day")
        tab.click("Today's order")
        back = 0
      }
    }

    expect tab.texts(css(".order h2")) == ["{19 - back} October 2026"]
    expect scores(tab)[0] == "{made.get(back) else 0}"
    expect tab.is_visible("Previous day") and tab.is_disabled("Next day") == (back == 0)
  }
}

// It's 23:00 on 8 January in Hawaii.
test "Next day stops at the player's own date, and a move after midnight brings the new day" {
  tab = open_todays_order(zone: "Pacific/Honolulu")
  expect card(tab) == "8 January 2027, 0, 5" and tab.is_disabled("Next day")
  wait(61m)
  tab.press("1")
  tab.click("Next day")
  expect card(tab) == "9 January 2027, 0, 6" and tab.is_disabled("Next day")
}

test "Next day is disabled on a day that's still to come" {
  tab = open_todays_order()
  resume(tab, market_day("2027-01-11"))
  for day in [11, 10, 9] {
    expect card(tab).starts_with("{day} January") and tab.is_disabled("Next day")
    tab.click("Previous day")
  }

  expect tab.is_enabled("Next day")
}

test "the day's buttons work by keyboard, keep the focus, and leave a spoiled order as it was" {
  tab = open_todays_order()
  tab.press_in("Previous day", "enter")
  tab.press("2")
  tab.press("space")
  expect card(tab) == "7 January 2027, 0, 6" and tab.is_focused("Previous day")
  tab.press_in("Next day", "enter")
  expect card(tab) == "8 January 2027, 1, 5" and verdict(tab)[0] == "Grit in the jar"
  tab.press("enter")
  tab.press("1")
  expect card(tab) == "9 January 2027, 1, 6"
}

test "the day's buttons fit a phone" {
  tab = open_todays_order()
  tab.resize(each(320, 390), 760)
  expect not tab.overflows_horizontally(css("html, .order, .order button"))
  (previous, next) = (tab.bounding_box("Previous day"), tab.bounding_box("Next day"))
  expect previous.height >= 44.0 and next.y == previous.y and not next.overlaps(previous)
}

// Going from one market day to another. Every test here begins at 09:00 UTC on 9 January 2027.
import clock { FakeClock }
import test_tabs { BrowserTab, css, open_blank_tab, wait }
import ./playing { press_rows, scores, verdict }

with test_tabs, Clock = FakeClock { ms: 1_799_485_200_000 }

fn open_todays_order(zone: Str = "UTC") -> BrowserTab {
  tab = open_blank_tab()
  tab.set_time_zone(zone)
  tab.store(:local, "muted", "true")
  tab.visit("/")
  tab.click("Today's order")
  tab
}

// The order's title, its presses, its par and any best.
fn card(tab: BrowserTab) -> Text { (tab.texts(css(".order h2")) + scores(tab)).join(", ") }

test "each day goes on from where it was left, or starts afresh if it was left filled" {
  set_time_limit(120s)
  tab = open_todays_order()
  expect tab.is_disabled("Next day")
  press_rows(tab, [1])
  tab.click("Previous day")
  expect card(tab) == "8 January 2027, 0, 5"
  press_rows(tab, [1])
  tab.click("Previous day")
  expect card(tab) == "7 January 2027, 0, 6"
  tab.click("Next day")
  expect card(tab) == "8 January 2027, 1, 5"
  tab.click("Next day")
  expect card(tab) == "9 January 2027, 1, 6" and tab.is_disabled("Next day")

  tab.click("Previous day")
  press_rows(tab, [2, 2, 3, 3])
  expect verdict(tab)[0] == "A perfect grind"
  tab.click("Next day")
  tab.click("Previous day")
  expect card(tab) == "8 January 2027, 0, 5, 5"
  for _ in 0..8 { tab.click("Previous day") }
  expect card(tab) == "31 December 2026, 0, 4"
}

type Row = Int where 0 <= it <= 2
type Step = previous | next | press(Row) | reload | visit_a_feather
type Steps = List<Step> where it.size <= 6

// `back` counts the days before today. Each run ends by walking forward to today again. No day
// gets over three presses, which is too few to fill one.
test "any walk keeps each day's presses, and stops at today" (steps: Steps) {
  set_time_limit(240s)
  tab = open_todays_order()
  var back = 0, made = Map<Int, Int>()
  for step in steps + List.filled(steps.count(it => it == :previous), Step.next) {
    match step {
      :previous => {
        tab.click("Previous day")
        back += 1
      }
      :next => if back > 0 {
        tab.click("Next day")
        back -= 1
      }
      :press(row) => if (made.get(back) else 0) < 3 {
        tab.press("{row + 1}")
        made[back] = scores(tab)[0].to_int() else panic("it's a count")
      }
      :reload => tab.reload()
      :visit_a_feather => {
        tab.click("Order 1")
        expect not tab.is_visible("Previous day") and not tab.is_visible("Next day")
        tab.click("Today's order")
        back = 0
      }
    }

    expect tab.texts(css(".order h2")) == ["{9 - back} January 2027"]
    expect scores(tab)[0] == "{made.get(back) else 0}"
    expect tab.is_visible("Previous day") and tab.is_disabled("Next day") == (back == 0)
  }
}

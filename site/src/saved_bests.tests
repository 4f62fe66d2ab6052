// The bests, through other tabs, full storage, damage and crashes.
import test_tabs { css, open_tab, wait }
import ./orders { orders }
import ./test_helpers/playing { feathers, press_rows, verdict }
import ./test_helpers/storing { local_storage, lose_local_bests, resume, roll_back_storage }

with test_tabs

test "two tabs play their own games, and paint the same peacock" {
  (first, second) = (open_tab("/"), open_tab("/"))
  second.click("Order 6")
  press_rows(first, [1])
  press_rows(second, [1])
  press_rows(first, [1])
  press_rows(second, [2])
  expect first.is_visible("A First Pinch")
  expect feathers(first, "perfect") == ["6", "1"] and feathers(second, "perfect") == ["6", "1"]
}

// This is what's left when storage has room for the last press, but not for the best.
test "an order that comes back filled gets its feather" {
  tab = open_tab("/")
  resume(tab, :feather(0), [0, 0])
  expect verdict(tab)[0] == "A perfect grind" and feathers(tab, "perfect") == ["1"]
  tab.click("Next order")
  tab.reload()
  expect feathers(tab, "perfect") == ["1"]
}

test "a best that couldn't be saved is saved with the next move that can be" {
  tab = open_tab("/")
  tab.set_storage_full(true)
  press_rows(tab, [1, 1])
  tab.set_storage_full(false)
  tab.click("Next order")
  expect tab.stored(:local, "record") == `{"fewest":{"A First Pinch":2}}`
  if each(false, true) { lose_local_bests(tab) }
  tab.reload()
  expect tab.is_visible("What Is Left") and feathers(tab, "perfect") == ["1"]
}

test "a damaged list of bests hides only those that weren't backed up" {
  tab = open_tab("/")
  press_rows(tab, [1, 1])
  tab.click("Order 2")
  tab.store(:local, "record", `{"fewest":{"Grit":4,"Two Jars":"three"}}`)
  tab.reload()
  expect tab.is_visible("1 of 18 painted, 1 gilded")
}

// The rows that fill each of the first two orders, at par and with a press to spare.
const fillings: List<(Size, List<Int>)> = [
  (0, [1, 1]),
  (0, [2, 1, 3]),
  (1, [1, 3, 2]),
  (1, [3, 2, 2, 1]),
]

type Filling = Int where 0 <= it < fillings.size
type Event = fill(Filling) | old_version_fills(Filling) | local_storage_reaches_disk | crash | race
type Events = List<(Event, Bool)> where it.size <= 6

// A crash takes local storage back to what had reached the disk. So does a race, in which a tab
// that hasn't heard of the latest saves writes over them. The old version is version 2, which made
// no backups.
test "no crash, second tab or older version loses a best" (events: Events) {
  set_time_limit(240s)
  tabs = [open_tab("/"), open_tab("/")]
  tabs[0].click("Sound")
  var on_disk = local_storage(tabs[0]), bests = Map<Int, Int>()
  for (event, is_second) in events {
    tab = tabs[if is_second { 1 } else { 0 }]
    match event {
      :fill(filling) => {
        (place, rows) = fillings[filling]
        tab.click("Order {place + 1}")
        tab.press("r")
        for row in rows { tab.press("{row}") }
      }
      :old_version_fills(filling) => {
        (place, rows) = fillings[filling]
        tab.store(:local, "record", "\{\"fewest\":\{\"{orders[place].title}\":{rows.size}\}\}")
      }
      :local_storage_reaches_disk => on_disk = local_storage(tab)
      :race => roll_back_storage(tab, on_disk, is_heard: true)
      :crash => {
        roll_back_storage(tab, on_disk, is_heard: false)
        for other in tabs { other.reload() }
      }
    }

    if event is :fill(filling) | :old_version_fills(filling) {
      (place, rows) = fillings[filling]
      bests[place] = min(bests.get(place) else rows.size, rows.size)
    }

    wait(2s)
    for other in tabs {
      expect other.count(css(".feather.unfilled")) == 18 - bests.size
      expect other.count(css(".feather.perfect"))
        == bests.count((at, best) => best == orders[at].par)
    }
  }
}

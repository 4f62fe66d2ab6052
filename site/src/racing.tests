// Two tabs that act at the same moment, before either has heard of the other's save.
import test_tabs { BrowserTab, css }
import ./test_helpers/editing { listed, show_list }
import ./test_helpers/opening { link_to, open_muted }
import ./test_helpers/playing { scores }
import ./test_helpers/storing { local_storage, roll_back_storage }

with test_tabs

// Takes local storage back to `before`, and returns what had been written since.
fn hold_back(tab: BrowserTab, before: Map<Text, Text?>) -> Map<Text, Text?> {
  var written = local_storage(tab)
  written.retain((key, text) => text != (before.get(key) else none))
  roll_back_storage(tab, before, is_heard: true)
  written
}

// Where a key has been written again meanwhile, the later text stays.
fn deliver(tab: BrowserTab, before: Map<Text, Text?>, held: Map<Text, Text?>) {
  for key, text in held {
    if tab.stored(:local, key) == (before.get(key) else none) { tab.store(:local, key, text) }
  }
}

// Orders 0 and 1 are made ones, and order 2 is the first feather. Two presses of row 1 fill each.
type Place = Int where 0 <= it <= 2
type Made = Int where 0 <= it <= 1
const feather = 2
const titles: List<Text> = ["Zero", "One", "A First Pinch"]

fn open(tab: BrowserTab, order: Place) {
  if order == feather { return tab.click("Order 1") }
  tab.visit(link_to("solid g3 g4 g3 | jar {3 - order}x3 b9 b7 b6", title: titles[order]))
}

fn presses(tab: BrowserTab) -> Int { scores(tab)[0].to_int() else panic("it's a count") }

type Step = open(Place) | remove(Made) | press | undo
type Rounds = List<(Step, Step, Bool)> where it.size <= 4

// What the steps come to if they're all kept, and the later one stands.
data Model {
  seats: List<Place> = [0, 1],
  presses: List<Int> = [0, 0, 0],
  shelf: List<Place> = [1, 0],
}

fn Model.take_step(edit self, tabs: [BrowserTab], seat: Int, step: Step) {
  tab = tabs[seat]
  match step {
    :open(order) => {
      open(tab, order)
      @seats[seat] = order
      if order != feather { @shelf = [order] + @shelf.filter(it => it != order) }
    }
    :remove(order) => {
      show_list(tab)
      if tab.count(css("[aria-label=\"Remove {titles[order]}\"]")) == 1 {
        tab.click("Remove {titles[order]}")
        @shelf.retain(it => it != order)
      }

      tab.press("escape")
    }
    :press | :undo => {
      before = presses(tab)
      tab.press(if step == :press { "1" } else { "z" })

      // A filled order starts afresh when it's next opened.
      if presses(tab) != before { @presses[@seats[seat]] = presses(tab) % 2 }
    }
  }
}

test "racing tabs keep all their orders, removals and presses" (rounds: Rounds) {
  set_time_limit(240s)
  tabs = [open_muted(), open_muted()]
  for seat in 0..2 { open(tabs[seat], seat) }
  var model = Model {}
  for (first, second, is_swapped) in rounds {
    seat = if is_swapped { 1 } else { 0 }
    before = local_storage(tabs[0])
    model.take_step(tabs, seat, first)
    held = hold_back(tabs[0], before)
    model.take_step(tabs, 1 - seat, second)
    deliver(tabs[0], before, held)
  }

  tabs[0].reload()
  for tab in tabs {
    show_list(tab)
    expect listed(tab).map(entry => entry.cut(':').0) == model.shelf.map(order => titles[order][..])
    tab.press("escape")
  }

  tabs[0].click("Order 2")
  for order in 0..3 {
    open(tabs[0], order)
    expect presses(tabs[0]) == model.presses[order]
  }
}

import test_tabs { BrowserTab, css, open_tab, wait }
import ./commands { commands }
import ./orders { orders }
import ./test_helpers/opening { open_muted }
import ./test_helpers/playing { caption, scores, stack }
import ./test_helpers/solving { route_for }
import ./test_helpers/storing { local_storage, resume, save_position }

type Row = Int where 0 <= it <= 2
type Place = Int where 0 <= it <= 2
type Step = press(Row) | presses(Row, Row, Row) | undo | start_over | hint | reload | open(Place)
type Steps = List<Step> where it.size <= 12

// The first three orders are short enough for random presses to fill them, and to spoil them.
// Each run ends by opening all three, to see that none has lost its presses.
test "the page agrees with a plain list of presses and of bests" (steps: Steps) with test_tabs {
  set_time_limit(240s)
  tab = open_tab("/")
  tab.click("Sound")
  var place = 0, made = List<Size>(), bests = Map<Int, Int>()
  var unfinished = Map<Int, List<Size>>(), offered = List<Size>()
  for step in steps + [Step.open(0), :open(1), :open(2)] {
    var rows = List<Size>()
    match step {
      :press(row) => rows.push(row)
      :presses(first, second, third) => rows = [first, second, third]
      :undo => {
        tab.press("z")
        if offered.is_empty() { _ = made.pop() } else { made = replace(edit offered, []) }
      }
      :start_over => {
        tab.press("r")
        if not made.is_empty() { offered = replace(edit made, []) }
      }
      :hint => tab.press("h")
      :reload => {
        tab.reload()
        offered.clear()
      }
      :open(chosen) => {
        tab.click("Order {chosen + 1}")
        if chosen != place {
          made = unfinished.get(chosen) else []
          offered.clear()
        }

        place = chosen
      }
    }

    order = orders[place]
    for row in rows {
      tab.press("{row + 1}")
      before = order.mortar().after(made)
      if before.outcome() == :grinding and before.pressed(row) != before {
        made.push(row)
        offered.clear()
      }
    }

    wait(1s)
    expected = order.mortar().after(made)
    unfinished[place] = made
    if expected.outcome() == :filled {
      bests[place] = min(bests.get(place) else made.size, made.size)
      unfinished[place] = []
    }

    var figures: List<Text> = ["{made.size}", "{order.par}"]
    if bests.get(place) is some(best) { figures.push("{best}") }
    expect scores(tab) == figures
    expect tab.is_disabled("Undo") == (made.is_empty() and offered.is_empty())
    expect stack(tab, 2) == expected.columns[1].stack.map(lump => "{lump.size}")
    expect tab.count(css(".verdict")) == if expected.outcome() == :grinding { 0 } else { 1 }
    expect tab.count(css(".feather.unfilled")) == 18 - bests.size
    expect tab.count(css(".feather.perfect")) == bests.count((at, best) => best == orders[at].par)
  }
}

type Play = press(Row) | fill | undo | open(Place)
type Plays = List<(Play, Bool)> where it.size <= 5

// The figures of the first three orders, each of which has to be opened to see them.
fn progress(tab: BrowserTab) -> List<List<Text>> {
  List.filled_by(3, place => {
    tab.click("Order {place + 1}")
    scores(tab)
  })
}

test "one move that's saved makes up for any that couldn't be" (plays: Plays) with test_tabs {
  set_time_limit(240s)
  tab = open_tab("/")
  tab.click("Sound")
  var place = 0
  for (play, is_full) in plays {
    tab.set_storage_full(is_full)
    match play {
      :press(row) => tab.press("{row + 1}")
      :fill => {
        tab.press("r")
        for row in route_for(orders[place].mortar()) { tab.press("{row + 1}") }
      }
      :undo => tab.press("z")
      :open(chosen) => {
        tab.click("Order {chosen + 1}")
        place = chosen
      }
    }
  }

  tab.set_storage_full(true)
  tab.click("Order 4")
  shown = progress(tab)
  tab.set_storage_full(false)
  tab.click("Order 4")
  tab.reload()
  expect progress(tab) == shown
}

type Key = press(Row) | undo | start_over | next_order
type Gesture = focus(from_top: Row) | point_and_leave(from_top: Row, meanwhile: Key) | key(Key)
type Gestures = List<Gesture> where it.size <= 8

table key_name(key: Key) -> Text {
  :press(row) => "{row + 1}"
  :undo       => "z"
  :start_over => "r"
  :next_order => "n"
}

// The fourth order's heap rises and sinks, so its top rows come and go.
test "with the pointer away, just the focused row is forecast" (gestures: Gestures) with test_tabs {
  tab = open_tab("/")
  tab.click("Sound")
  tab.click("Order 4")
  tab.press("3")
  for gesture in gestures {
    height = tab.count(css(".pestle"))
    match gesture {
      :focus(from_top) => tab.focus("Press row {height - from_top}")
      :point_and_leave(from_top, key) => {
        tab.hover("Press row {height - from_top}")
        tab.press(key_name(key))
        tab.hover(css("h1"))
      }
      :key(key) => tab.press(key_name(key))
    }

    wait(1s)
    if tab.texts(css(".pestle:focus")) is [row] and tab.count(css(".verdict")) == 0 {
      expect caption(tab).lower_ascii().contains("row {row} ")
    } else {
      expect tab.count(css(".spotlight")) == 0
    }
  }
}

// The order is untouched, under way, filled or spoiled.
test "any key that makes no move leaves the page and what's saved as they were" with test_tabs {
  presses: List<Size> = each([], [2], [2, 0, 0], [0, 0, 0])
  tab = open_muted()
  resume(tab, :feather(2), presses)
  tab.press("h")

  // Another tab makes a move in the same order.
  save_position(tab, :feather(2), [0])
  (screen, figures, saved) = (tab.screen(), scores(tab), local_storage(tab))
  tab.press(commands[each(0..commands.size)].keys.replace("mod", "ctrl"))
  if scores(tab) == figures {
    expect tab.screen() == screen and local_storage(tab) == saved
  }
}

test "a hint goes whenever the mortar changes" with test_tabs {
  tab = open_tab("/")
  tab.click("Order 3")
  for key in ["1", "1", "h"] { tab.press(key) }
  expect caption(tab) == "The order can't be filled from here. Undo 1 press."
  match each(Step.undo, :start_over, :open(0)) {
    :undo => tab.press("z")
    :start_over => tab.press("r")
    else => tab.click("Order 1")
  }

  expect not caption(tab).contains("can't be filled")
}

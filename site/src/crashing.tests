// A crash takes local storage back to what had reached the disk.
import json
import test_tabs { css, wait }
import ./test_helpers/editing { edit_copy_of, listed, show_list, sketched }
import ./test_helpers/opening { link_a, link_b, open_muted }
import ./test_helpers/spelling { drafted }
import ./test_helpers/storing { local_storage, roll_back_storage }

with test_tabs

test "the browser asks before leaving if it has refused a backup, and not once that's on disk" {
  is_refused = each(true, false)
  tab = edit_copy_of(1)
  tab.set_storage_full(is_refused)
  tab.type("Title", "Mine")
  wait(2s)
  tab.reload()
  expect tab.browser_messages().has("Leave site?") == is_refused
}

type Which = Int where 0 <= it <= 1
const links: List<Text> = [link_a, link_b]
const titles: List<Text> = ["A First Pinch", "What Is Left"]
const entries: List<Text> = ["A First Pinch: Par 2", "What Is Left: Par 3"]

const stones: List<Text> = [
  "solid g3 g4 g3 | jar 3x3 b9 b7 b6",
  "solid g5 g2 g7 | jar 3x3 b8 b5 b10",
]

type Event = look | retitle(Which) | copy_order(Which) | link(Which) | remove(Which) | flush | crash
type Events = List<(Event, Bool)> where it.size <= 6

// The page may begin with a draft and a list that version 5 saved just before.
test "no crash loses a change to the draft or the list" (events: Events, has_older_work: Bool) {
  set_time_limit(240s)
  tabs = [open_muted(), open_muted()]
  var on_disk = local_storage(tabs[0])
  var draft: (Text, Text)? = none, shelf = List<Which>()
  if has_older_work {
    older = json.encode(drafted(stones[1], title: titles[1]))
    tabs[0].store(:local, "draft", older)
    tabs[0].store(:local, "shelf", "\{\"listings\":[\{\"draft\":{older},\"par\":3\}]\}")
    draft = (copy titles[1], copy stones[1])
    shelf = [1]
  }

  for (event, is_second) in events + [(Event.crash, false), (:look, false)] {
    tab = tabs[if is_second { 1 } else { 0 }]
    if event is :look | :retitle(_) | :remove(_) {
      // If there's no draft yet, this is the order that's copied.
      tab.click("Order 1")
      tab.click("Make an order")
      (title, columns) = draft else (copy titles[0], copy stones[0])
      expect tab.value("Title") == title and sketched(tab) == columns
      draft = (title, columns)
    }

    match event {
      :look => {}
      :retitle(which) => {
        tab.type("Title", "{which}")
        draft = draft.map(it => ("{which}", copy it.1))
      }
      :copy_order(which) => {
        for label in ["Order {which + 1}", "Make an order", "Copy the open order"] {
          tab.click(label)
        }

        draft = (copy titles[which], copy stones[which])
      }
      :link(which) => {
        tab.visit(links[which])
        shelf = [which] + shelf.filter(it => it != which)
      }
      :remove(which) => if shelf.has(which) {
        tab.click(css(".editor button", text: "My orders"))
        tab.click("Remove {titles[which]}")
        shelf.retain(it => it != which)
      }
      :flush => on_disk = local_storage(tab)
      :crash => {
        wait(2s)
        roll_back_storage(tab, on_disk, is_heard: false)
        for other in tabs { other.reload() }
      }
    }

    tab.press("escape")
  }

  show_list(tabs[1])
  expect listed(tabs[1]) == shelf.map(which => copy entries[which])
}

// Taking back "Copy the open order" and "Remove".
import test_tabs { BrowserTab, css, open_blank_tab, wait }
import ./test_helpers/editing { appraisal, edit_copy_of, listed, set_field, show_list, sketched }
import ./test_helpers/opening { link_a, link_b, link_c, link_to, open_muted }
import ./test_helpers/playing { card, press_rows }
import ./test_helpers/storing { crash }

with test_tabs

const copy_order = "Copy the open order"
const bring_back = "Bring back my draft"
const put_back = "Put it back"

fn shown_draft(tab: BrowserTab) -> Text { "{tab.value("Title")}: {appraisal(tab)}" }

test "a draft that a copy replaced can be brought back, until the draft next changes" {
  tab = edit_copy_of(1)
  set_field(tab, 2, "Jar wants", "5")
  tab.type("Size in row 3", "5")
  tab.type("Title", "Mine")
  for _ in 0..2 { tab.click(copy_order) }
  expect shown_draft(tab) == "A First Pinch: Par 2"
  tab.click(bring_back)
  expect shown_draft(tab) == "Mine: Par 4" and not tab.is_visible(bring_back)
  tab.reload()
  tab.click("Make an order")
  expect shown_draft(tab) == "Mine: Par 4" and sketched(tab) == "solid g3 g4 g3 | jar 5x3 b9 b7 b5"
  tab.click(copy_order)
  set_field(tab, 2, "Jar wants", "5")
  expect appraisal(tab) == "Par 3" and not tab.is_visible(bring_back)
}

test "an order that was removed can be put back in its place, without opening it" {
  tab = edit_copy_of(1)
  for link in [link_a, link_b, link_c] { tab.visit(link) }
  tab.click("My orders")
  tab.click("Remove What Is Left")
  tab.click(put_back)
  for _ in 0..2 {
    expect listed(tab) == ["The Masterpiece: Par 8", "What Is Left: Par 3", "A First Pinch: Par 2"]
    expect card(tab) == "The Masterpiece, 0, 8" and not tab.is_visible(put_back)
    tab.reload()
    show_list(tab)
  }
}

test "only the last order that was removed is put back, and a crash doesn't undo that" {
  tab = open_muted(link_a)
  press_rows(tab, [1, 1])
  for link in [link_b, link_c] { tab.visit(link) }
  for label in ["My orders", "Remove What Is Left", "Remove A First Pinch", put_back] {
    tab.click(label)
  }

  entries: List<Text> = ["The Masterpiece: Par 8", "A First Pinch: Par 2, Best 2"]
  expect listed(tab) == entries and not tab.is_visible(put_back)
  crash(tab)
  show_list(tab)
  expect listed(tab) == entries and not tab.is_visible(put_back)
}

test "a draft that has no par is brought back too, and outlasts a crash" {
  tab = edit_copy_of(1)
  tab.type("Title", "No jar")
  set_field(tab, 2, "Floor", "Pail")
  for label in [copy_order, bring_back] { tab.click(label) }
  crash(tab)
  tab.click("Make an order")
  expect shown_draft(tab) == "No jar: Add a jar." and not tab.is_visible(bring_back)
}

test "both offers are next in line for the keyboard" {
  tab = edit_copy_of(1)
  tab.type("Title", "Mine")
  tab.press_in(copy_order, "enter")
  for key in ["tab", "enter"] { tab.press(key) }
  expect shown_draft(tab) == "Mine: Par 2" and tab.is_focused(copy_order)
  tab.click("Play it")
  tab.click("My orders")
  tab.press_in("Remove Mine", "enter")
  expect listed(tab).is_empty()
  for key in ["tab", "space"] { tab.press(key) }
  expect listed(tab) == ["Mine: Par 2"] and tab.is_focused(css(".my-orders h2"))
}

fn tap_in_sight(tab: BrowserTab, label: Str, width: Int, height: Int) {
  box = tab.bounding_box(label)
  expect box.x >= 0.0 and box.x + box.width <= F64(width) and box.height >= 44.0
  expect box.y >= 0.0 and box.y + box.height <= F64(height)
  expect not tab.overflows_horizontally(css("dialog, dialog header, .desk"))
  tab.tap(label)
}

test "both offers are in sight on a phone, even from the end of a long list" {
  set_time_limit(120s)
  (width, height) = each((320, 600), (390, 760))
  tab = open_blank_tab()
  tab.add_touch_screen()
  tab.resize(width, height)
  for size in 8..20 {
    tab.visit(link_to("solid g3 | jar 1x3 b{size}", title: "{size}"))
  }

  tab.tap("Make an order")
  tab.type("Title", "Mine")
  tab.tap(copy_order)
  wait(1s)
  tap_in_sight(tab, bring_back, width, height)
  expect tab.value("Title") == "Mine"
  tab.tap(css(".editor button", text: "My orders"))
  wait(1s)
  tab.tap("Remove 8")
  wait(1s)
  tap_in_sight(tab, put_back, width, height)
  expect listed(tab).size == 12 and listed(tab).last() == "8: Par 1"
}

type Which = Int where 0 <= it <= 1

type Edit =
  | copy_order
  | bring_back
  | retitle(Which)
  | retitle_elsewhere(Which)
  | resize(Which)
  | reopen

type Edits = List<Edit> where it.size <= 6

// The open order is the first, so a title of "A First Pinch" and a top lump of 6 are its copy.
const titles: List<Text> = ["A First Pinch", " "]
const top_lumps = [6, 5]

test "whatever a copy replaces is offered back, exactly, and just for as long as it should be" (
  edits: Edits,
) {
  (tab, other) = (edit_copy_of(1), edit_copy_of(1))
  set_field(tab, 2, "Size in row 3", "5")
  var draft = (0, 1), offered: (Int, Int)? = none
  for step in [Edit.copy_order] + edits {
    before = draft
    match step {
      :copy_order => {
        tab.click(copy_order)
        draft = (0, 0)
      }
      :bring_back => if offered is some(replaced) {
        tab.click(bring_back)
        draft = copy replaced
      }
      :retitle(which) | :retitle_elsewhere(which) => if which != draft.0 {
        (if step is :retitle(_) { tab } else { other }).type("Title", titles[which])
        draft.0 = which
      }
      :resize(which) => {
        set_field(tab, 2, "Size in row 3", "{top_lumps[which]}")
        draft.1 = which
      }
      :reopen => {
        for label in ["Close", "Make an order"] { tab.click(label) }
        offered = none
      }
    }

    if draft != before {
      offered = if step == :copy_order { before } else { none }
    }

    expect tab.is_visible(bring_back) == (offered is not none)
    expect tab.value("Title") == titles[draft.0]
    expect sketched(tab) == "solid g3 g4 g3 | jar 3x3 b9 b7 b{top_lumps[draft.1]}"
  }
}

type Made = Int where 0 <= it <= 2
type Change = remove(Made) | put_back | open_elsewhere(Made) | reopen
type Changes = List<Change> where it.size <= 6

// In the model, each opening gives an order a new title, which is also its place.
test "whatever was last removed is offered back, in its place and under its title" (
  changes: Changes,
) {
  (tab, other) = (open_muted(), open_muted())
  show_list(tab)
  var shelf = Map<Made, Int>(), offered: (Made, Int)? = none
  for at, change in [Change.open_elsewhere(0), :open_elsewhere(1), :open_elsewhere(2)] + changes {
    match change {
      :remove(order) => if shelf.swap_remove(order) is some(title) {
        tab.click("Remove {title}")
        offered = (order, title)
      }
      :put_back => if offered.take() is some((order, title)) {
        tab.click(put_back)
        if not shelf.has(order) { shelf[order] = title }
      }
      :open_elsewhere(order) => {
        other.visit(link_to("solid g3 g4 g3 | jar {order + 1}x3 b9 b7 b6", title: "{at}"))
        shelf[order] = at
      }
      :reopen => {
        tab.press("escape")
        show_list(tab)
        offered = none
      }
    }

    expect tab.is_visible(put_back) == (offered is not none)
    expect tab.texts(css(".my-orders strong"))
      == shelf.values().sorted().reversed().map(it => "{it}")
  }

  expect tab.is_visible("Order 1 of 18")
}

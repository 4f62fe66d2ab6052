// Taking back "Copy the open order" and "Remove".
import test_tabs { BrowserTab, css }
import ./editing {
  appraisal, edit_copy_of, link_a, link_b, link_c, listed, set_field, show_list, sketched,
}
import ./playing { card }

with test_tabs

const copy_order = "Copy the open order"
const bring_back = "Bring back my draft"
const put_back = "Put it back"

fn shown_draft(tab: BrowserTab) -> Text { "{tab.value("Title")}: {appraisal(tab)}" }

test "a draft that a copy replaced can be brought back, until the draft next changes" {
  tab = edit_copy_of(1)
  set_field(tab, 2, "Jar wants", "5")
  tab.type("Size in row 3", "5")
  tab.type("Title", "Mine")
  for _ in 0..2 { tab.click(copy_order) }
  expect shown_draft(tab) == "A First Pinch: Par 2"
  tab.click(bring_back)
  expect shown_draft(tab) == "Mine: Par 4" and not tab.is_visible(bring_back)
  tab.reload()
  tab.click("Make an order")
  expect shown_draft(tab) == "Mine: Par 4" and sketched(tab) == "solid g3 g4 g3 | jar 5x3 b9 b7 b5"
  tab.click(copy_order)
  set_field(tab, 2, "Jar wants", "5")
  expect appraisal(tab) == "Par 3" and not tab.is_visible(bring_back)
}

test "an order that was removed can be put back in its place, without opening it" {
  tab = edit_copy_of(1)
  for link in [link_a, link_b, link_c] { tab.visit(link) }
  tab.click("My orders")
  tab.click("Remove What Is Left")
  tab.click(put_back)
  for _ in 0..2 {
    expect listed(tab) == ["The Masterpiece: Par 8", "What Is Left: Par 3", "A First Pinch: Par 2"]
    expect card(tab) == "The Masterpiece, 0, 8" and not tab.is_visible(put_back)
    tab.reload()
    show_list(tab)
  }
}

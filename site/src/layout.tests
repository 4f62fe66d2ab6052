// Where things end up on the screen, as Chromium lays them out.
import test_tabs { BrowserTab, css, open_blank_tab, wait }
import ./playing { stack }

with test_tabs

// The two sizes at which a verdict has to be seen without scrolling.
fn each_window() -> (Int, Int) { each((1280, 800), (390, 760)) }

fn open_window(width: Int, height: Int) -> BrowserTab {
  tab = open_blank_tab()
  tab.resize(width, height)
  tab.store(:local, "muted", "true")
  tab.visit("/")
  tab
}

fn expect_a_clear_verdict(tab: BrowserTab, width: Int, height: Int) {
  verdict = tab.bounding_box(css(".verdict"))
  drawn = tab.bounding_boxes(css(".stone, .jar .edge, .tag"))
  expect drawn.filter(box => box.overlaps(verdict)).is_empty()
  for box in drawn + [verdict] {
    expect box.x >= 0.0 and box.x + box.width <= F64(width)
    expect box.y >= 0.0 and box.y + box.height <= F64(height)
  }
}

test "the verdict leaves all twenty of the last order's stones in sight" {
  (width, height) = each_window()
  tab = open_window(width, height)
  tab.click("Order 18")
  for row in [3, 3, 1, 2, 1, 4, 4, 4] { tab.press("{row}") }
  wait(2s)
  expect tab.count(css(".stack .stone")) == 20 and stack(tab, 3).last() == "7"
  expect_a_clear_verdict(tab, width, height)
}

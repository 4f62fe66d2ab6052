// Pressing rows, and reading back what the game shows.
import test_tabs { BrowserTab, css, wait }

// Rows are numbered from 1, as they are on the page. It waits for the pieces to land.
pub fn press_rows(tab: BrowserTab, rows: [Int]) {
  for row in rows { tab.click("Press row {row}") }
  tab.hover(css("h1"))
  wait(1s)
}

// The sizes that are drawn in a column, from the bottom up. Columns are numbered from 1.
pub fn stack(tab: BrowserTab, column: Int) -> List<Text> {
  tab.texts(css(".stack:nth-of-type({column}) .stone"))
}

// The sizes of the gray stones and of the blue ones that are drawn inside some elements.
pub fn stones(tab: BrowserTab, selector: Str) -> Text {
  ["gray", "blue"]
    .map(color => "{color} [{tab.texts(css("{selector} .stone.{color}")).join(" ")}]")
    .join(", ")
}

pub fn jars(tab: BrowserTab) -> List<Text> { tab.texts(css(".tag .count")) }

pub fn scores(tab: BrowserTab) -> List<Text> { tab.texts(css(".order dd")) }

// The order's title, its presses, its par and any best.
pub fn card(tab: BrowserTab) -> Text { (tab.texts(css(".order h2")) + scores(tab)).join(", ") }

pub fn verdict(tab: BrowserTab) -> List<Text> { tab.texts(css(".verdict h3, .verdict p")) }

pub fn caption(tab: BrowserTab) -> Text { tab.texts(css(".caption")).join("") }

// The numbers of the feathers that are "unfilled", "filled" or "perfect".
pub fn feathers(tab: BrowserTab, medal: Str) -> List<Text> {
  tab.texts(css(".feather.{medal} text"))
}

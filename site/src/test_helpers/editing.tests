// Using the editor and "My orders", and reading back what they show.
import test_tabs { BrowserTab, css }
import ./opening { open_muted }

pub fn edit_copy_of(order: Int) -> BrowserTab {
  tab = open_muted()
  tab.click("Order {order}")
  tab.click("Make an order")
  tab
}

// Columns are numbered from 1.
pub fn set_field(tab: BrowserTab, column: Int, field: Str, value: Str) {
  tab.click("Column {column}")
  tab.type(field, value)
}

pub fn appraisal(tab: BrowserTab) -> Text { tab.texts(css(".appraisal")).join("") }

// What the editor draws, spelled as in spelling.tests.
pub fn sketched(tab: BrowserTab) -> Text {
  List.filled_by(tab.count(css(".sketch .stack")), at => sketched_column(tab, at + 1)).join(" | ")
}

fn sketched_column(tab: BrowserTab, column: Int) -> Text {
  outlet = ".sketch [aria-label=\"Column {column}\"]"
  mark = tab.texts(css("{outlet} .sieve")).join("").trim_prefix("≤ ")
  floor: Text = match tab.texts(css("{outlet} .count")) {
    [count] => "jar {count.trim_prefix("0/")}x{mark}"
    else => if mark.is_empty() { "solid" } else { "pail {mark}" }
  }

  stack = ".sketch .stack:nth-of-type({column})"
  sizes = tab.texts(css("{stack} .stone"))
  lumps = List.filled_by(sizes.size, row => {
    is_blue = tab.count(css("{stack} > :nth-child({row + 1}) .blue")) == 1
    "{if is_blue { "b" } else { "g" }}{sizes[row]}"
  })

  "{floor} {lumps.join(" ")}"
}

// The copied link without its origin, which is how a test's tab takes an address.
pub fn copied_address(tab: BrowserTab) -> Text {
  link = tab.copied() else panic("nothing was copied")
  expect link.starts_with("http")
  "/{link.split_n('/', 4)[3]}"
}

// Each entry of "My orders", as in "Two: Par 2, Best 3".
pub fn listed(tab: BrowserTab) -> List<Text> {
  (titles, figures) = (tab.texts(css(".my-orders strong")), tab.texts(css(".my-orders small")))
  List.filled_by(titles.size, at => "{titles[at]}: {figures[at]}")
}

pub fn show_list(tab: BrowserTab) {
  tab.click("Make an order")
  tab.click(css(".editor button", text: "My orders"))
}

// Helpers for the page tests.
import bytes
import codec
import test_tabs { BrowserTab, css, wait }
import ../link
import ./spelling { drafted }

// Rows are numbered from 1, as they are on the page. It waits for the pieces to land.
pub fn press_rows(tab: BrowserTab, rows: [Int]) {
  for row in rows { tab.click("Press row {row}") }
  tab.hover(css("h1"))
  wait(1s)
}

// The sizes that are drawn in a column, from the bottom up. Columns are numbered from 1.
pub fn stack(tab: BrowserTab, column: Int) -> List<Text> {
  tab.texts(css(".stack:nth-of-type({column}) .stone"))
}

// The sizes of the gray stones and of the blue ones that are drawn inside some elements.
pub fn stones(tab: BrowserTab, selector: Str) -> Text {
  ["gray", "blue"]
    .map(color => "{color} [{tab.texts(css("{selector} .stone.{color}")).join(" ")}]")
    .join(", ")
}

pub fn jars(tab: BrowserTab) -> List<Text> { tab.texts(css(".tag .count")) }

pub fn scores(tab: BrowserTab) -> List<Text> { tab.texts(css(".order dd")) }

// The order's title, its presses, its par and any best.
pub fn card(tab: BrowserTab) -> Text { (tab.texts(css(".order h2")) + scores(tab)).join(", ") }

pub fn verdict(tab: BrowserTab) -> List<Text> { tab.texts(css(".verdict h3, .verdict p")) }

pub fn caption(tab: BrowserTab) -> Text { tab.texts(css(".caption")).join("") }

pub fn link_to(columns: Str, title: Str = "") -> Text {
  "/#{link.fragment_for(drafted(columns, title: title))}"
}

// The link that earlier versions made.
pub fn long_link_to(columns: Str, title: Str = "") -> Text {
  "/#order={codec.base64_url(bytes.encode(drafted(columns, title: title)))}.end"
}

// Whether what follows a link's "#" suits a text message.
pub fn is_short(fragment: Str) -> Bool {
  fragment.size <= 100
    and fragment.bytes.all(c => c is 'A'..='Z' | 'a'..='z' | '0'..='9' | '-' | '_' | '.' | '=')
    and fragment.bytes.last() is some('A'..='Z' | 'a'..='z' | '0'..='9')
}

pub fn local_storage(tab: BrowserTab) -> Map<Text, Text?> {
  Map.of(tab.stored_keys(:local), key => (copy key, tab.stored(:local, key)))
}

pub fn put_back(tab: BrowserTab, earlier: Map<Text, Text?>, is_heard: Bool) {
  for key in tab.stored_keys(:local) {
    tab.store(:local, key, earlier.get(key) else none, is_heard: is_heard)
  }
}

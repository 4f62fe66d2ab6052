// Opening the page, and the links that it can be opened by.
import bytes
import codec
import test_tabs { BrowserTab, open_blank_tab }
import ../link
import ./spelling { drafted }

// These hold the stones and titles of orders 1, 2 and 18.
pub const link_a = "/#AfWaeuKvbimaLf4nnrWG6HXEWpFs.2"
pub const link_b = "/#BB8FhC5kjXrQG0_QrohFctqdw3Q.2"
pub const link_c = "/#D7ZOaglJXpv-BIb44IkB2lo7CMpq6Cfxhrwh-lrKUuM.2"

// Version 4 made this for the same order as `link_b`. The versions are listed in older_saves.stet.
pub const long_link_b = "/#order=gmwtTddMV2hhdCBJcyBMZWZ0ogIEfPq0owImX_z6wAAJBcAACQLAAAkHwLTLowImX_z6wDZ3CMA2dwXANncKwn9jAwM.end"

// `saved` is put in local storage before the page loads, and `window` is a width and a height.
pub fn open_muted(
  address: Str = "/",
  browser: Str = "tab",
  window: (Int, Int)? = none,
  zone: Str? = none,
  saved: List<(Text, Text)> = [],
) -> BrowserTab {
  tab = open_blank_tab(browser: browser)
  if window is some((width, height)) { tab.resize(width, height) }
  if zone is some(name) { tab.set_time_zone(name) }
  tab.store(:local, "muted", "true")
  for (key, text) in saved { tab.store(:local, key, text) }
  tab.visit(address)
  tab
}

pub fn link_to(columns: Str, title: Str = "") -> Text {
  "/#{link.fragment_for(drafted(columns, title: title))}"
}

// The link that version 4 would have made.
pub fn long_link_to(columns: Str, title: Str = "") -> Text {
  "/#order={codec.base64_url(bytes.encode(drafted(columns, title: title)))}.end"
}

// Whether what follows a link's "#" suits a text message.
pub fn is_short(fragment: Str) -> Bool {
  fragment.size <= 100
    and fragment.bytes.all(c => c is 'A'..='Z' | 'a'..='z' | '0'..='9' | '-' | '_' | '.' | '=')
    and fragment.bytes.last() is some('A'..='Z' | 'a'..='z' | '0'..='9')
}

// Reading and writing what the page has saved.
import test_tabs { BrowserTab }

pub fn local_storage(tab: BrowserTab) -> Map<Text, Text?> {
  Map.of(tab.stored_keys(:local), key => (copy key, tab.stored(:local, key)))
}

pub fn roll_back_storage(tab: BrowserTab, earlier: Map<Text, Text?>, is_heard: Bool) {
  for key in tab.stored_keys(:local) {
    tab.store(:local, key, earlier.get(key) else none, is_heard: is_heard)
  }
}

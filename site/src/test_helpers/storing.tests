// Reading and writing what the page has saved.
import test_tabs { BrowserTab, wait }

pub fn local_storage(tab: BrowserTab) -> Map<Text, Text?> {
  Map.of(tab.stored_keys(:local), key => (copy key, tab.stored(:local, key)))
}

pub fn roll_back_storage(tab: BrowserTab, earlier: Map<Text, Text?>, is_heard: Bool) {
  for key in tab.stored_keys(:local) {
    tab.store(:local, key, earlier.get(key) else none, is_heard: is_heard)
  }
}

// This is the most that a crash can take.
pub fn lose_local_bests(tab: BrowserTab) {
  wait(2s)
  tab.store(:local, "record", none, is_heard: false)
}

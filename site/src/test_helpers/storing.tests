// Reading and writing what the page has saved.
import json
import test_tabs { BrowserTab, wait }
import time { Date }
import ../choice { Choice }

pub fn local_storage(tab: BrowserTab) -> Map<Text, Text?> {
  Map.of(tab.stored_keys(:local), key => (copy key, tab.stored(:local, key)))
}

pub fn roll_back_storage(tab: BrowserTab, earlier: Map<Text, Text?>, is_heard: Bool) {
  for key in tab.stored_keys(:local) {
    tab.store(:local, key, earlier.get(key) else none, is_heard: is_heard)
  }
}

// Two seconds on, the most that a crash can take is all of local storage. The page then reloads.
pub fn crash(tab: BrowserTab) {
  wait(2s)
  roll_back_storage(tab, Map(), is_heard: false)
  tab.reload()
}

// It leaves the rest of local storage, so the page comes back on the same order.
pub fn lose_local_bests(tab: BrowserTab) {
  wait(2s)
  tab.store(:local, "record", none, is_heard: false)
}

// Saves an open order and its presses as today's page would. Rows are numbered from 0 here.
pub fn save_position(tab: BrowserTab, choice: Choice, presses: List<Size> = []) {
  played = json.fill(`{"presses": ?, "at": ?}`, presses, Clock.now().ms())
  tab.store(:local, "played/{choice.presses_key()}", played)
  tab.store(:local, "bookmark", json.fill(`{"open": ?}`, choice))
}

pub fn resume(tab: BrowserTab, choice: Choice, presses: List<Size> = []) {
  save_position(tab, choice, presses)
  tab.reload()
  wait(1s)
}

pub fn market_day(day: Str) -> Choice { :market(Date.parse(day) else panic("{day} isn't a date")) }

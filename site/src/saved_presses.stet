// Keeps each order's presses (see saving.stet). They have no backups, so to be safe from other tabs
// each order has keys of its own in local storage, and only a move writes its presses.
import json
import widgets/toasts
import ./choice { Choice }
import ./progress { Entry, Progress, Saves }
import ./saved_bookmark

// What storage has refused, by key.
var unsaved = Map<Text, Progress>()

pub fn presses_in(choice: Choice) -> List<Size> { saves_for(choice).presses() }

pub fn keep(choice: Choice, presses: List<Size>) {
  write(saves_for(choice).entry_for_move(presses, Clock.now()))
}

pub fn clear(choice: Choice) { write(saves_for(choice).entry_for_clearing()) }

pub fn retry_failed_saves() {
  for key, progress in replace(edit @unsaved, Map()) {
    if is_newer(progress, key) { write(Entry { key, progress }) }
  }
}

fn saves_for(choice: Choice) -> Saves { Saves(choice, saved_bookmark.bookmark, key => read(key)) }

fn read(key: Str) -> Progress? {
  if @unsaved.get(key) is some(progress) and is_newer(progress, key) {
    progress
  } else {
    stored(key)
  }
}

fn stored(key: Str) -> Progress? { json.try_decode<Progress>(try Storage.get(:local, key)) }

// Another tab may have played the order since this one's save failed.
fn is_newer(progress: Progress, key: Str) -> Bool {
  other = stored(key) else return true
  progress.at > other.at
}

fn write(entry: Entry) {
  if not Storage.set(:local, entry.key, json.encode(entry.progress)) {
    @unsaved[entry.key] = entry.progress
  }
}

// The bookmark's slot says the same by itself, if it has failed too.
task tell_of_unsaved_presses {
  run while not @unsaved.is_empty() and not saved_bookmark.has_failed

  _ = await toasts.show_with_button(
    "Your changes couldn't be saved on this device.",
    "Dismiss",
    kind: :error,
    duration: 0s,
  )
}

// Keeps each order's presses (see saving.stet). They have no backups, so to be safe from other tabs
// each order has keys of its own in local storage, and only a move writes its presses.
import json { Json }
import widgets/toasts
import ./choice { Choice, presses_keys_follow_orders }
import ./saved_bookmark
import ./stamp { Stamp, stamp_after, undated }

data Progress { presses: List<Size>, at: Stamp }
Progress is Json { is_saved = true }

// A move writes `played`. Opening a filled order writes `cleared`, which stands in for just the
// presses that it found, so it can't take a move that another tab has made meanwhile.
type Kind = played | cleared

fn key_for(kind: Kind, choice: Choice) -> Text { "{kind.name}/{choice.presses_key()}" }

// Saving one order's presses never writes over another's.
pub proof fn keys_differ(kind: Kind, one: Choice, other_kind: Kind, other: Choice) {
  claim (key_for(kind, one) == key_for(other_kind, other))
    == (kind == other_kind and one.is_same_order(other))

  presses_keys_follow_orders(one, other)
}

// What storage has refused, by key.
var unsaved = Map<Text, Progress>()

pub fn presses_in(choice: Choice) -> List<Size> { progress_in(choice).presses }

pub fn keep(choice: Choice, presses: List<Size>) {
  at = stamp_after(progress_in(choice).at, Clock.now())
  write(key_for(:played, choice), Progress { presses, at })
}

pub fn clear(choice: Choice) {
  write(key_for(:cleared, choice), Progress { presses: [], at: progress_in(choice).at })
}

pub fn retry_failed_saves() {
  for key, progress in replace(edit @unsaved, Map()) {
    if is_newer(progress, key) { write(key, progress) }
  }
}

fn progress_in(choice: Choice) -> Progress {
  played = read(key_for(:played, choice))
    else Progress { presses: saved_bookmark.bookmark.older_presses_in(choice), at: undated }
  if read(key_for(:cleared, choice)) is some(cleared) and cleared.at == played.at {
    cleared
  } else {
    played
  }
}

fn read(key: Str) -> Progress? {
  if @unsaved.get(key) is some(progress) and is_newer(progress, key) {
    progress
  } else {
    stored(key)
  }
}

fn stored(key: Str) -> Progress? { json.try_decode<Progress>(try Storage.get(:local, key)) }

// Another tab may have played the order since this one's save failed.
fn is_newer(progress: Progress, key: Str) -> Bool {
  other = stored(key) else return true
  progress.at > other.at
}

fn write(key: Str, progress: Progress) {
  if not Storage.set(:local, key, json.encode(progress)) { @unsaved[key] = progress }
}

// The bookmark's slot says the same by itself, if it has failed too.
task tell_of_unsaved_presses {
  run while not @unsaved.is_empty() and not saved_bookmark.has_failed

  _ = await toasts.show_with_button(
    "Your changes couldn't be saved on this device.",
    "Dismiss",
    kind: :error,
    duration: 0s,
  )
}

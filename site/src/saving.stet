// How the page saves. Each thing that's saved has a file of its own: saved_bookmark, saved_presses,
// saved_bests, saved_draft and saved_shelf. Only whether the sound is off is kept elsewhere, in
// sound.stet, and older_saves.stet reads the forms that are no longer written.
//
// Each is kept in local storage, mostly in a *slot*, which is there as soon as the page opens. But
// a crash can take a minute of its saves, and a tab that hasn't heard of another's save can write
// over it. So the bests, the draft and the list also have *backups*, which outlast both, but come a
// moment later. Each change is backed up under a name of its own, so an earlier one is never
// written over a later. The page shows what the slot and the backups come to together.
//
// If storage refuses a save, the tab goes on showing the change. The next move calls each file's
// `retry_failed_saves`. The bookmark and the draft need none, since each save of them is whole.
import json { Json }
import storage

// Makes any backups that are missing. `all` has those that couldn't be saved too, so after a
// failure they're all set again.
pub fn back_up<T: Json + Copy + Owned>(
  backups: storage.records<T>,
  items: [T],
  backup_name: fn(T) -> Text,
) {
  for item in items {
    name = backup_name(item)
    if backups.has_failed or not backups.all.has(name) { backups.set(name, item) }
  }
}

// Keeps the list of made orders, in a slot and in backups (see saving.stet).
import json { Json }
import storage
import ./draft { Draft }
import ./older_saves
import ./saving
import ./shelf { Listing, Shelf }

data SavedShelf { listings: List<Listing> = [] }
SavedShelf is Json

live slot = storage.slot("shelf", SavedShelf {})
live backups = storage.records<Listing>("listings")
live shelf = Shelf(older_saves.dated(@slot.value.listings) + @backups.all.values())
pub live listings = @shelf.listings()

pub action put_first(draft: Draft, par: Size) {
  overlap if running

  save(@shelf.opening(draft, par, Clock.now()))

  // A link opens before the backups have come, and the clock may have been put back since those.
  if @backups.is_loading {
    await until not @backups.is_loading
    now = Clock.now()
    if @backups.all.any((_, backup) => backup.changed_at > now.ms()) {
      save(@shelf.opening(draft, par, now))
    }
  }
}

pub fn remove(listing: Listing) { save(@shelf.removal(listing, Clock.now())) }

pub fn put_back(listing: Listing) {
  if @shelf.return_of(listing, Clock.now()) is some(returned) { save(returned) }
}

pub fn retry_failed_saves() {
  if @slot.has_failed { save_in_slot([]) }
  if @backups.has_failed { back_up() }
}

fn save(listing: Listing) {
  save_in_slot([listing])
  @backups.set(listing.backup_name(), listing)
}

fn save_in_slot(changes: List<Listing>) {
  @slot.change(it => it.listings = Shelf(older_saves.dated(it.listings) + changes).latest.values())
}

fn back_up() {
  saving.back_up(@backups, @shelf.latest.values(), it => it.backup_name())
  outdated = @backups.all.values().filter(backup => @shelf.has_later_change(backup))
  for backup in outdated { @backups.remove(backup.backup_name()) }
}

// This takes in what an older version listed. Once that has times, a tab that's still on that
// version says that it can't save, and doesn't make a removal that the backups would undo.
task back_up_new_listings {
  run while not @backups.is_loading
  restart on @shelf

  if @slot.value.listings.any(older_saves.is_undated) { save_in_slot([]) }
  back_up()
}

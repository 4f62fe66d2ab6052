// Keeps the list of made orders.
import json { Json }
import storage
import ./draft { Draft }
import ./shelf { Listing, Shelf }

data SavedShelf { listings: List<Listing> = [] }
SavedShelf is Json

// Older versions saved no times, and put the latest order first.
fn SavedShelf.stamped(self) -> List<Listing> {
  List.filled_by(@listings.size, at => {
    listing = @listings[at]
    if listing.opened_at == 0 { Listing { ..listing, opened_at: -1 - at } } else { listing }
  })
}

// The slot is there as soon as the page opens, but a crash or a race between tabs can take its
// latest saves. The backups outlast both, and come a moment later.
live saved = storage.slot("shelf", SavedShelf {})
live backups = storage.records<Listing>("listings")
live shelf = Shelf(@saved.value.stamped() + @backups.all.values())
pub live listings = @shelf.listings()

pub action put_first(draft: Draft, par: Size) {
  overlap if running

  save(@shelf.opening(draft, par, Clock.now()))

  // A link opens before the backups have come, and the clock may have been put back since those.
  if @backups.is_loading {
    await until not @backups.is_loading
    now = Clock.now()
    if @backups.all.any((_, backup) => backup.changed_at > now.ms()) {
      save(@shelf.opening(draft, par, now))
    }
  }
}

pub fn remove(listing: Listing) { save(@shelf.removal(listing, Clock.now())) }

pub fn put_back(listing: Listing) {
  if @shelf.return_of(listing, Clock.now()) is some(returned) { save(returned) }
}

pub fn retry_failed_saves() {
  if @saved.has_failed { save_in_slot([]) }
  if @backups.has_failed { back_up() }
}

fn save(listing: Listing) {
  save_in_slot([listing])
  @backups.set(listing.backup_name(), listing)
}

fn save_in_slot(changes: List<Listing>) {
  @saved.change(it => it.listings = Shelf(it.stamped() + changes).latest.values())
}

// `all` has the backups that couldn't be saved too, so after a failure they're all set again.
fn back_up() {
  for _, listing in @shelf.latest {
    name = listing.backup_name()
    if @backups.has_failed or not @backups.all.has(name) { @backups.set(name, listing) }
  }

  outdated = @backups.all.values().filter(backup => @shelf.has_later_change(backup))
  for backup in outdated { @backups.remove(backup.backup_name()) }
}

// This takes in what an older version listed. Once that has times, a tab that's still on that
// version says that it can't save, and doesn't make a removal that the backups would undo.
task back_up_new_listings {
  run while not @backups.is_loading
  restart on @shelf

  if @saved.value.listings.any(listing => listing.opened_at == 0) { save_in_slot([]) }
  back_up()
}

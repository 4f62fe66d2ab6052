// Keeps the bests, in a slot and in backups (see saving.stet).
import storage
import ./attempt { Attempt }
import ./record { Best, Record }
import ./saving

live slot = storage.slot("record", Record())
live backups = storage.records<Best>("bests")
pub live record = @slot.value.restored(@backups.all.values())

pub fn enter(attempt: Attempt) { @slot.change(it => it.enter(attempt)) }

pub fn retry_failed_saves() {
  if @slot.has_failed {
    @slot.change(_ => {})
  }

  if @backups.has_failed { back_up() }
}

fn back_up() {
  saving.back_up(@backups, @record.bests(), it => it.backup_name())
}

// This takes in the bests that an older version saved, even one that's still open in another tab.
task back_up_new_bests {
  run while not @backups.is_loading
  restart on @record

  back_up()
}

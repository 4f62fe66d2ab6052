// Keeps the draft that all tabs share, in a slot and in backups (see saving.stet).
import json { Json }
import storage
import ./draft { Draft }
import ./stamp { Stamp, stamp_after, undated }

data Revision { draft: Draft, at: Stamp }
Revision is Json

fn Revision.backup_name(self) -> Text { "{@at}" }

// The draft's time has a slot of its own, so that a tab on an older version still shares the draft.
live slot = storage.slot<Draft?>("draft", none)
live time_slot = storage.slot<Stamp>("draft_changed_at", undated)
live backups = storage.records<Revision>("drafts")
live latest = latest_of(@slot.value, @time_slot.value, @backups.all.values())

// Until the backups have come, `draft` may be out of date, and mustn't be shown or changed.
pub live is_loading = @backups.is_loading
pub live draft = @latest?.draft

// An older version changes the slot and not its time, so the slot wins a tie.
fn latest_of(in_slot: Draft?, at: Stamp, backups: [Revision]) -> Revision? {
  backup = copy backups.max_by(it => it.at)
  if in_slot is some(draft) and (backup?.at else at) <= at {
    Revision { draft, at }
  } else {
    backup
  }
}

// The first draft stays undated, so it can't replace one whose backup the browser wouldn't read.
pub fn start_with(take first: Draft) {
  if @draft is none { @slot.set(first) }
}

pub fn save(take changed: Draft) {
  revision = Revision { draft: changed, at: stamp_after(@latest?.at else undated, Clock.now()) }
  @slot.set(changed)
  if not @slot.has_failed { @time_slot.set(revision.at) }
  for name in @backups.all.keys() { @backups.remove(name) }
  @backups.set(revision.backup_name(), revision)
}

// That's either a copy that nobody has changed yet, or the draft that an older version saved.
task back_up_first_draft {
  run while not @backups.is_loading and not @backups.is_unavailable and @backups.all.is_empty()
  restart on @latest

  if @latest is some(first) { @backups.set(first.backup_name(), first) }
}

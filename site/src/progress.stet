// Which presses an order has, and what to save as they change. saved_presses.stet does the reading
// and writing.
import json { Json }
import ./bookmark { Bookmark }
import ./choice { Choice, presses_keys_follow_orders }
import ./stamp { Stamp, stamp_after, undated }

pub data Progress { presses: List<Size>, at: Stamp }
pub Progress is Json { is_saved = true }

// A move writes `played`. Opening a filled order writes `cleared`, which stands in for just the
// presses that it found, so it can't take a move that another tab has made meanwhile.
type Kind = played | cleared

fn storage_key(kind: Kind, choice: Choice) -> Text { "{kind.name}/{choice.presses_key()}" }

// What to write to storage, and where.
pub data Entry { key: Text, progress: Progress }

// All that's saved for one order.
pub type Saves { choice: Choice, played: Progress, cleared: Progress? }

// Until it's first played here, an order has whatever presses an older version left in the
// bookmark.
pub fn Saves.new(choice: Choice, bookmark: Bookmark, read: fn(Str) -> Progress?) -> Saves {
  played = read(storage_key(:played, choice))
    else Progress { presses: bookmark.older_presses_in(choice), at: undated }
  Saves { choice, played, cleared: read(storage_key(:cleared, choice)) }
}

pub fn Saves.presses(self) -> List<Size> {
  if @cleared is some(cleared) and cleared.at == @played.at {
    cleared.presses
  } else {
    @played.presses
  }
}

// `cleared` can be the later, if the move that it cleared never reached storage.
pub fn Saves.entry_for_move(self, presses: List<Size>, now: Moment) -> Entry {
  at = stamp_after(max(@played.at, @cleared?.at else @played.at), now)
  Entry { key: storage_key(:played, @choice), progress: Progress { presses, at } }
}

pub fn Saves.entry_for_clearing(self) -> Entry {
  Entry { key: storage_key(:cleared, @choice), progress: Progress { presses: [], at: @played.at } }
}

// In the proofs, a Map stands for storage. It may hold anything at all.
type Stored = Map<Text, Progress>

fn saves_in(stored: Stored, bookmark: Bookmark, choice: Choice) -> Saves {
  Saves(choice, bookmark, key => stored.get(key))
}

fn after(stored: Stored, entry: Entry) -> Stored {
  var changed = stored
  changed[entry.key] = entry.progress
  changed
}

// Saving an order's presses gives just those back, and changes no other order's, whatever the clock
// says.
pub proof fn saved_presses_come_back(
  stored: Stored,
  bookmark: Bookmark,
  choice: Choice,
  presses: List<Size>,
  now: Moment,
  other: Choice,
) {
  spec entry = saves_in(stored, bookmark, choice).entry_for_move(presses, now)
  claim saves_in(after(stored, entry), bookmark, other).presses()
    == if other.is_same_order(choice) {
      presses
    } else {
      saves_in(stored, bookmark, other).presses()
    }

  // The entry goes under a key that no other order reads.
  storage_keys_differ(:played, choice, :played, other)
}

// Clearing an order leaves it no presses, and changes no other order's.
pub proof fn cleared_presses_stay_away(
  stored: Stored,
  bookmark: Bookmark,
  choice: Choice,
  other: Choice,
) {
  spec entry = saves_in(stored, bookmark, choice).entry_for_clearing()
  claim saves_in(after(stored, entry), bookmark, other).presses()
    == if other.is_same_order(choice) { [] } else { saves_in(stored, bookmark, other).presses() }

  storage_keys_differ(:played, choice, :played, other)
}

pub proof fn storage_keys_differ(kind: Kind, one: Choice, other_kind: Kind, other: Choice) {
  claim (storage_key(kind, one) == storage_key(other_kind, other))
    == (kind == other_kind and one.is_same_order(other))

  presses_keys_follow_orders(one, other)
}

// An order as a player sets it out. Its types hold the editor's limits, so one that's read from a
// link or from storage keeps within them too.
import bytes { Bytes }
import codec
import json { Json }
import ./column { Column, Floor }
import ./lump { Lump }
import ./mortar { Mortar }
import ./orders { Order }

pub const fewest_columns = 2
pub const most_columns = 5
pub const most_lumps = 4
pub const largest_lump = 19
pub const finest_sieve = 2
pub const coarsest_sieve = 5
pub const most_wanted = 5
pub const longest_title = 40

// Unlike a Column, it can hold a lump that would fall through its sieve. They run from the bottom
// up.
pub data DraftColumn { floor: Floor, lumps: List<Lump> }
  where is_allowed(floor)
    and 1 <= lumps.size <= most_lumps
    and lumps.all(lump => lump.size <= largest_lump)

pub DraftColumn is Json, Bytes

fn is_allowed(floor: Floor) -> Bool {
  match floor {
    :solid => true
    :pail(mark) => finest_sieve <= mark <= coarsest_sieve
    :jar(grade, wanted) => finest_sieve <= grade <= coarsest_sieve and 1 <= wanted <= most_wanted
  }
}

pub spec fn DraftColumn.has_a_fine_lump(self) -> Bool {
  any lump in @lumps { lump.size <= @floor.mark() }
}

// The floors and starting stones, which are what a made order is known by.
pub type Stones = List<DraftColumn> where fewest_columns <= it.size <= most_columns
pub type Title = Text where it.char_count() <= longest_title

pub data Draft { title: Title, stones: Stones }
pub Draft is Json, Bytes

// Every order that the page can open is within the limits.
pub fn Draft.copy_of(order: Order) -> Draft {
  Draft {
    title: order.title,
    stones: order.columns.map(column => DraftColumn { floor: column.floor, lumps: column.stack }),
  }
}

pub fn Draft.name(self) -> Text {
  if @title.is_blank() { "Untitled" } else { @title }
}

// What a made order is known by, so its presses, its best and its listing are all kept under this.
// No other order's keys begin in the same way.
pub fn Draft.stones_id(self) -> Text {
  claim result.starts_with("made:")

  "made:{codec.base64_url(bytes.encode(@stones))}"
}

// Two drafts share their presses and best just when they have the same floors and stones.
pub proof fn ids_follow_stones(one: Draft, other: Draft) {
  claim (one.stones_id() == other.stones_id()) == (one.stones == other.stones)

  // The stones can be read back from their bytes, so no others have the same bytes.
  prove bytes.try_decode<Stones>(bytes.encode(one.stones)) == one.stones
}

pub fn mortar_of(stones: [DraftColumn]) -> Mortar {
  claim result.columns.size == stones.size
  claim every at, column in stones {
    result.columns[at].floor == column.floor
      and (column.has_a_fine_lump() or result.columns[at].stack == column.lumps)
  }

  claim (any column in stones { column.has_a_fine_lump() }) or not result.has_grit()

  Mortar { columns: stones.map(column => Column(column.floor, column.lumps)) }
}

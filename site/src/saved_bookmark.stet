// Keeps the open order, in a slot (see saving.stet).
import storage
import ./bookmark { Bookmark }
import ./choice { Choice }

live slot = storage.slot("bookmark", Bookmark())

// It's only read as an order opens, so each tab plays its own game.
pub live bookmark = @slot.value
pub live has_failed = @slot.has_failed

pub fn move_to(choice: Choice) { @slot.change(it => it.move_to(choice)) }

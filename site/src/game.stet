// The game that's being played, and all that can be done to it.
import ./attempt { Attempt }
import ./orders { orders }

pub var order_index: Size = 0
pub var attempt = Attempt(orders[0])
pub live mortar = @attempt.mortar()
pub live outcome = @mortar.outcome()

pub fn press(row: Size) { _ = @attempt.press(row) }

pub fn undo() { @attempt.undo() }

pub fn start_over() { @attempt = Attempt(@attempt.order) }

pub fn open_order(index: Size) {
  @order_index = index
  @attempt = Attempt(orders[index])
}

pub fn open_next() { open_order((@order_index + 1) % orders.size) }

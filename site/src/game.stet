// The game that's being played, and all that can be done to it.
import ./attempt { Attempt }
import ./orders { orders }
import ./stroke { Stroke }

const tumble_time = 900ms

pub var order_index: Size = 0
pub var attempt = Attempt(orders[0])
pub live mortar = @attempt.mortar()
pub live outcome = @mortar.outcome()

// The press whose pieces are still falling. It's only for show, since a press counts at once.
pub var tumbling: Stroke? = none

// The jars wait for the falling pieces to land.
pub live landed = if @tumbling is some(stroke) { stroke.before } else { @mortar }

pub fn press(row: Size) {
  stroke = Stroke(@mortar, row)
  if @attempt.press(row) { show_tumble(stroke) }
}

action show_tumble(stroke: Stroke) {
  restart if running

  if Window.matches_media("(prefers-reduced-motion: reduce)") { return }
  @tumbling = stroke
  await sleep(tumble_time)
  @tumbling = none
}

pub fn undo() {
  @attempt.undo()
  @tumbling = none
}

pub fn start_over() {
  @attempt = Attempt(@attempt.order)
  @tumbling = none
}

pub fn open_order(index: Size) {
  @order_index = index
  @attempt = Attempt(orders[index])
  @tumbling = none
}

pub fn open_next() { open_order((@order_index + 1) % orders.size) }

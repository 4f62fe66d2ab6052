// The game that's being played, and all that can be done to it.
import ./attempt { Attempt }
import ./orders { orders }
import ./stroke { Stroke }

const tumble_time = 900ms

pub var order_index: Size = 0
pub var attempt = Attempt(orders[0])
pub live mortar = @attempt.mortar()
pub live outcome = @mortar.outcome()

// The press whose pieces are still falling. It's only for show, since a press counts at once.
pub var tumbling: Stroke? = none

// The jars wait for the falling pieces to land.
pub live landed = if @tumbling is some(stroke) { stroke.before } else { @mortar }

// The row that has the pointer or the keyboard's focus, and what pressing it would do.
pub var aimed_row: Size? = none

pub live forecast: Stroke? = if @aimed_row is some(row)
    and @tumbling is none
    and @outcome == :grinding
    and row < @mortar.height() {
  Stroke(@mortar, row)
} else {
  none
}

pub fn aim(row: Size) { @aimed_row = row }

pub fn stop_aiming(row: Size) {
  if @aimed_row == row { @aimed_row = none }
}

pub fn press(row: Size) {
  stroke = Stroke(@mortar, row)
  if @attempt.press(row) { show_tumble(stroke) }
}

action show_tumble(stroke: Stroke) {
  restart if running

  if Window.matches_media("(prefers-reduced-motion: reduce)") { return }
  @tumbling = stroke
  await sleep(tumble_time)
  @tumbling = none
}

pub fn undo() {
  @attempt.undo()
  @tumbling = none
}

pub fn start_over() {
  @attempt = Attempt(@attempt.order)
  @tumbling = none
}

pub fn open_order(index: Size) {
  @order_index = index
  @aimed_row = none
  @attempt = Attempt(orders[index])
  @tumbling = none
}

pub fn open_next() { open_order((@order_index + 1) % orders.size) }

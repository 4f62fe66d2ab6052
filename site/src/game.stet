// The game that's being played, and all that can be done to it.
import json { Json }
import storage
import ./advice { Advice, advise }
import ./attempt { Attempt }
import ./orders { orders }
import ./record { Record }
import ./stroke { Stroke }

const tumble_time = 900ms

// Where the player left off. It's only read as the page opens, so each tab plays its own game.
data Bookmark { order_index: Size = 0, presses: List<Size> = [] } where order_index < orders.size
Bookmark is Json

live bookmark = storage.slot("bookmark", Bookmark {})
live saved_record = storage.slot("record", Record())
pub live record = @saved_record.value

pub var order_index = @bookmark.value.order_index
pub var attempt = Attempt.resumed(orders[@order_index], @bookmark.value.presses)
pub live mortar = @attempt.mortar()
pub live outcome = @mortar.outcome()

// The press whose pieces are still falling. It's only for show, since a press counts at once.
pub var tumbling: Stroke? = none

// The jars wait for the falling pieces to land.
pub live landed = if @tumbling is some(stroke) { stroke.before } else { @mortar }

// The row that has the pointer or the keyboard's focus, and what pressing it would do.
pub var aimed_row: Size? = none

pub live forecast: Stroke? = if @aimed_row is some(row)
    and @tumbling is none
    and @outcome == :grinding
    and row < @mortar.height() {
  Stroke(@mortar, row)
} else {
  none
}

// The hint that was asked for, which lasts until the mortar changes.
pub var hint: Advice? = none

pub fn ask_for_hint() { @hint = advise(@attempt) }

pub fn aim(row: Size) { @aimed_row = row }

pub fn stop_aiming(row: Size) {
  if @aimed_row == row { @aimed_row = none }
}

pub fn press(row: Size) {
  stroke = Stroke(@mortar, row)
  if not @attempt.press(row) { return }
  after_change()
  show_tumble(stroke)
}

action show_tumble(stroke: Stroke) {
  restart if running

  if Window.matches_media("(prefers-reduced-motion: reduce)") { return }
  @tumbling = stroke
  await sleep(tumble_time)
  @tumbling = none
}

pub fn undo() {
  @attempt.undo()
  after_change()
}

pub fn start_over() {
  @attempt = Attempt(@attempt.order)
  after_change()
}

// Choosing the order that's already open doesn't throw its presses away.
pub fn open_order(index: Size) {
  Window.scroll_into_view("order")
  if index == @order_index { return }
  @order_index = index
  @aimed_row = none
  @attempt = Attempt(orders[index])
  after_change()
}

pub fn open_next() {
  open_order(@record.order_after(@order_index) else (@order_index + 1) % orders.size)
}

fn after_change() {
  @tumbling = none
  @hint = none
  @bookmark.set(Bookmark { order_index: @order_index, presses: @attempt.presses })
  if @outcome == :filled {
    finished = @attempt
    @saved_record.change(it => it.enter(finished))
  }
}

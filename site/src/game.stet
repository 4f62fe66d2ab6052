// The game that's being played, and all that can be done to it.
import locale
import time { Date }
import ./advice { Advice, advise }
import ./appraisal { order_from }
import ./attempt { Attempt }
import ./choice { Choice }
import ./draft { Draft }
import ./orders { Order }
import ./panel
import ./saved_bests
import ./saved_bookmark
import ./saved_presses
import ./saved_shelf
import ./sound
import ./stroke { Stroke }

const tumble_time = 900ms

pub var choice = left_off()
pub var attempt = saved_attempt(@choice, @choice.order())
pub live mortar = @attempt.mortar()
pub live outcome = @mortar.outcome()

// The card's link is made from the choice, so that has to be the very order that's being played.
tested claim if @choice is :made(draft) {
  @attempt.order.title == draft.name() and @attempt.order.best_key == draft.stones_id()
}

// The player's own date, as of the last move.
var today = local_date()
pub live next_day = @choice.next_day(@today)

// However the order came to be filled, it has been entered among the bests.
tested claim if @outcome == :filled {
  saved_bests.record.best(@attempt.order.best_key) is some(best) and best <= @attempt.presses.size
}

// The press whose pieces are still falling. It's only for show, since a press counts at once.
pub var tumbling: Stroke? = none

tested claim if @tumbling is some(stroke) {
  stroke.after == @mortar and @attempt.presses.last() == stroke.row
}

// The jars wait for the falling pieces to land.
pub live landed = if @tumbling is some(stroke) { stroke.before } else { @mortar }

pub type Aimer = pointer | focus
data Aim { aimer: Aimer, row: Size }

// The rows that have the pointer and the keyboard's focus. The later to arrive is forecast.
var aims = List<Aim>()
live aimed_row = @aims.last()?.row

tested claim if @aimed_row is some(row) { row < @mortar.height() }

// What pressing that row would do.
pub live forecast: Stroke? = if @aimed_row is some(row)
    and @tumbling is none
    and @outcome == :grinding {
  Stroke(@mortar, row)
} else {
  none
}

// The hint that was asked for, which lasts until the mortar changes.
pub var hint: Advice? = none

// What's saved may have been damaged, so a made order is judged again.
fn left_off() -> Choice {
  latest = saved_bookmark.bookmark.latest()
  if latest is :made(draft) and order_from(draft) is none { :feather(0) } else { latest }
}

fn saved_attempt(chosen: Choice, order: Order) -> Attempt {
  Attempt.resumed(order, saved_presses.presses_in(chosen))
}

pub fn ask_for_hint() { @hint = advise(@attempt) }

pub fn aim(aimer: Aimer, row: Size) {
  @aims.retain(it => it.aimer != aimer)
  @aims.push(Aim { aimer, row })
}

pub fn stop_aiming(aimer: Aimer, row: Size) { @aims.retain(it => it != Aim { aimer, row }) }

pub fn press(row: Size) {
  stroke = Stroke(@mortar, row)
  if not @attempt.press(row) { return }
  after_move()
  show_tumble(stroke)
}

action show_tumble(stroke: Stroke) {
  restart if running

  sound.strike(stroke)
  if not Window.matches_media("(prefers-reduced-motion: reduce)") {
    @tumbling = stroke
    await sleep(tumble_time)
    @tumbling = none
  }

  sound.land(stroke)
}

pub fn undo() {
  if not @attempt.can_undo() { return }
  @attempt.undo()
  after_move()
}

pub fn start_over() {
  if @attempt.presses.is_empty() { return }
  @attempt.start_over()
  after_move()
}

pub fn open(chosen: Choice) {
  Window.scroll_into_view("order")
  if chosen != @choice { switch_to(chosen, chosen.order()) }
}

// Returns false, and changes nothing, unless the draft has a par.
pub fn open_made(draft: Draft) -> Bool {
  order = order_from(draft) else return false
  chosen = Choice.made(draft)
  Window.scroll_into_view("order")
  if chosen.is_same_order(@choice) and @outcome != :filled {
    @choice = chosen
    @attempt.retitle(order.title)
    saved_presses.retry_failed_saves()
    saved_bookmark.move_to(chosen)
  } else {
    switch_to(chosen, order)
  }

  saved_shelf.put_first(draft, order.par)
  true
}

// An order goes on from where it was left, unless it was left filled.
fn switch_to(chosen: Choice, order: Order) {
  @choice = chosen
  @attempt = saved_attempt(chosen, order)
  if @outcome == :filled {
    @attempt = Attempt(@attempt.order)
    saved_presses.clear(chosen)
  }

  after_change()
}

fn local_date() -> Date {
  now = Clock.now()
  locale.local_date(now) else time.date(now)
}

pub fn open_market() { open(:market(local_date())) }

pub fn open_previous_day() {
  if @choice.previous_day() is some(previous) { open(previous) }
}

// The date is read again, since the device's clock may have been put back.
pub fn open_next_day() {
  @today = local_date()
  if @next_day is some(next) { open(next) }
}

// Once there's nothing to add to the peacock, the market goes back day by day.
pub fn open_next() {
  match @choice {
    :feather(index) => if saved_bests.record.order_after(index) is some(next) {
      open(:feather(next))
    } else {
      open_market()
    }
    :market(_) => open_previous_day()
    :made(_) => panel.show(:my_orders)
  }
}

fn after_move() {
  saved_presses.keep(@choice, @attempt.presses)
  after_change()
}

fn after_change() {
  show_tumble.stop()
  @tumbling = none
  @hint = none
  @today = local_date()

  // A row that has gone never hears the pointer or the focus leave it.
  height = @mortar.height()
  @aims.retain(it => it.row < height)

  enter_if_filled()
  saved_bests.retry_failed_saves()
  saved_shelf.retry_failed_saves()
  saved_presses.retry_failed_saves()
  saved_bookmark.move_to(@choice)
}

fn enter_if_filled() {
  if @outcome == :filled { saved_bests.enter(@attempt) }
}

// The page may open on a filled order whose presses were saved, but not its best.
task enter_resumed_attempt { enter_if_filled() }

// Makes a new order for each day, which is the same for everyone.
import random { Rng }
import time { Date }
import ./column { Column, Floor }
import ./lump { Lump, LumpSize, blue, gray }
import ./mortar { Mortar }
import ./orders { Order, orders }
import ./piles { is_fewest }
import ./search { Visit, explore }

// A mortar with more positions than this would be slow to search, and hard to think about.
const most_positions = 250
const most_rows = 7
const most_wanted = 5

// A day of par 4, the rarest kind, takes about 390 tries. No day from 2020 to 2119 takes over
// 3,300.
const most_tries = 10_000

// The index of the workshop's order whose stones are sold on a day that runs out of tries.
const spare = 9

const months =
  "January February March April May June July August September October November December"

// It tips out stones at random until they make a good puzzle.
pub fn order_for(day: Date, tries: Size = most_tries) -> Order {
  claim terminates

  // The order can be filled in `par` presses, and nobody can do it in fewer.
  claim is_fewest(result.mortar(), result.par)

  // Its best is never taken for a made order's.
  claim not result.best_key.starts_with("made:")

  var chance = random.new(day.day_number())
  par = between(edit chance, 4, 7)
  for _ in 0..tries {
    mortar = set_order(random_mortar(edit chance), par) else continue
    order = market_order(day, mortar, par)
    if order.has_true_par() { return order }
  }

  order = market_order(day, orders[spare].mortar(), orders[spare].par)
  if not order.has_true_par() { panic("the spare order has the wrong par") }
  order
}

fn market_order(day: Date, mortar: Mortar, par: Size) -> Order {
  Order.titled(
    title: "{day.day} {months.words().list()[day.month - 1]} {day.year}",
    note: "A new sack of stone comes to market every day, and every painter gets the same one.",
    par,
    columns: mortar.columns,
  )
}

// Its jars want more than they could ever get, so that a search of it goes on to the end.
fn random_mortar(edit chance: Rng) -> Mortar {
  var columns: List<Column> = [
    Column(:solid, chance.sample([2, 3, 4, 5, 6, 7, 8], 3).map(size => gray(size))),
  ]
  if chance.float() < 0.4 {
    columns.push(random_column(edit chance, :pail(2), blue_share: 0.15))
  }

  for _ in 0..2 {
    floor = Floor.jar(grade: between(edit chance, 2, 5), wanted: Size.largest())
    columns.push(random_column(edit chance, floor, blue_share: 0.7))
  }

  Mortar { columns }
}

fn random_column(edit chance: Rng, floor: Floor, blue_share: F64) -> Column {
  lumps = List.filled_by(3, _ => {
    size = between(edit chance, floor.mark() + 1, 15)
    if chance.float() < blue_share { blue(size) } else { gray(size) }
  })

  Column(floor, lumps)
}

// A date's stones must never change, so they're drawn only by `below`, `float` and `sample`, which
// Stet keeps the same from one release to the next. It makes no such promise for `Rng.between`.
fn between(edit chance: Rng, low: Int, high: Int) -> Int { low + chance.below(high - low + 1) }

// Orders just what some `par` presses yield, provided that no fewer presses yield as much.
fn set_order(start: Mortar, par: Size) -> Mortar? {
  visits = explore(start, limit: most_positions)
  if visits.size >= most_positions or visits.any(visit => visit.mortar.height() > most_rows) {
    return none
  }

  shorter = visits.filter(visit => visit.route.size < par)
  goal = try visits.first_where(visit => {
    visit.route.size == par
      and is_interesting(start, visit)
      and not shorter.any(other => yields_as_much(other.mortar, visit.mortar))
  })

  Mortar {
    columns: List.filled_by(
      start.columns.size,
      at => wanting(start.columns[at], goal.mortar.columns[at].pigment()),
    ),
  }
}

// Each jar gets a few pieces, from several rows, and the first press only prepares the way.
fn is_interesting(start: Mortar, visit: Visit) -> Bool {
  jars = visit.mortar.columns.filter(column => column.floor is :jar(_, _))
  jars.all(jar => 2 <= jar.pigment() <= most_wanted)
    and Set.of(visit.route).size >= 3
    and yields_as_much(start, start.pressed(visit.route[0]))
}

fn yields_as_much(mortar: Mortar, other: Mortar) -> Bool {
  for at, column in mortar.columns {
    if column.shortfall() > other.columns[at].shortfall() { return false }
  }

  true
}

fn wanting(column: Column, wanted: Int) -> Column {
  if column.floor is :jar(grade, _) { Column(:jar(grade, wanted), column.stack) } else { column }
}

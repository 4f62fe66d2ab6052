// Whether a draft makes an order that can be played.
import ./advice { advise }
import ./attempt { Attempt, is_played_so_far }
import ./draft { Draft, DraftColumn, mortar_of }
import ./orders { Order, orders }
import ./piles { can_be_filled, is_fewest }
import ./search { explore, search_limit, shortest_route }

// Each row that a made order can grow to needs one of the keyboard's nine number keys.
pub const most_rows = 9

// The faults are in the order in which they're looked for.
pub type Appraisal =
  | no_jar
  | falls_through(column: Size)
  | too_many_ways
  | too_tall
  | unfillable
  | par(presses: Size)

pub fn appraise(stones: [DraftColumn]) -> Appraisal {
  claim terminates
  spec has_jar = any column in stones { column.floor is :jar(_, _) }
  spec has_fall = any column in stones { column.has_a_fine_lump() }
  claim (result == :no_jar) == not has_jar
  claim (result is :falls_through(_)) == (has_jar and has_fall)
  claim if result is :falls_through(at) {
    stones[at].has_a_fine_lump() and every left in stones[..at] { not left.has_a_fine_lump() }
  }

  claim (result == :too_many_ways)
    == (has_jar and not has_fall and shortest_route(mortar_of(stones)) == :gave_up)
  claim if result == :too_tall {
    spec start = mortar_of(stones)
    any visit in explore(start) { not visit.mortar.has_grit() and visit.mortar.height() >= 10 }
  }

  claim if result == :unfillable { not can_be_filled(mortar_of(stones)) }
  claim if result is :par(presses) { is_fewest(mortar_of(stones), presses) }

  if not stones.any(column => column.floor is :jar(_, _)) { return :no_jar }
  if stones.find_where(column => column.lumps.any(lump => column.floor.passes(lump))) is some(at) {
    return :falls_through(at)
  }

  start = mortar_of(stones)
  visits = explore(start)
  if visits.size >= search_limit { return :too_many_ways }
  if visits.any(visit => visit.mortar.height() > most_rows) { return :too_tall }
  if shortest_route(start) is :route(rows) { :par(rows.size) } else { :unfillable }
}

// It's none unless the draft has a par.
pub fn order_from(draft: Draft) -> Order? {
  claim (result is not none) == (appraise(draft.stones) is :par(_))
  claim if result is some(order) {
    order.title == draft.name() and order.mortar() == mortar_of(draft.stones)
  }

  // It can be filled in `par` presses, and nobody can do it in fewer.
  claim if result is some(order) { is_fewest(order.mortar(), order.par) }

  // Its best is kept by its stones, and is never a feather's.
  claim if result is some(order) {
    order.best_key == draft.stones_id()
      and every feather in orders { feather.best_key != order.best_key }
  }

  :par(par) = appraise(draft.stones) else return none
  Order {
    title: draft.name(),
    note: "These stones were picked by hand.",
    par,
    columns: mortar_of(draft.stones).columns,
    best_key: draft.stones_id(),
  }
}

// However a made order is played, a hint can tell what to do, unless it's filled already.
pub proof fn hints_can_always_tell(draft: Draft, attempt: Attempt) {
  require order_from(draft) returns _ and order_from(draft) == attempt.order
  claim advise(attempt) != some(:unsure)
  claim advise(attempt) is not none or attempt.mortar().outcome() == :filled
}

// However a made order is played, it has no tenth row unless a jar is spoiled.
pub proof fn heaps_stay_low(draft: Draft, attempt: Attempt) {
  require order_from(draft) returns _ and order_from(draft) == attempt.order
  require attempt.mortar() returns _
  claim attempt.mortar().has_grit()
    or every column in attempt.mortar().columns { column.stack.size <= 9 }

  // The search met this position, and the draft has a par only if none that it met is too tall.
  spec start = mortar_of(draft.stones)
  prove attempt.order.mortar() == start
  prove every visit in explore(start) { visit.mortar.height() <= most_rows }
  is_played_so_far(attempt, attempt.presses.size)
  search.meets_every_play(start, attempt.presses)
}

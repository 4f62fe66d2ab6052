// Whether a draft makes an order that can be played.
import ./draft { Draft, DraftColumn, mortar_of }
import ./orders { Order }
import ./search { explore, search_limit, shortest_route }

// There's a number key for each of these.
pub const most_rows = 9

// The faults are in the order in which they're looked for.
pub type Appraisal =
  | no_jar
  | falls_through(column: Size)
  | too_many_ways
  | too_tall
  | unfillable
  | par(presses: Size)

pub fn appraise(stones: [DraftColumn]) -> Appraisal {
  if not stones.any(column => column.floor is :jar(_, _)) { return :no_jar }
  if stones.find_where(column => column.lumps.any(lump => column.floor.passes(lump))) is some(at) {
    return :falls_through(at)
  }

  start = mortar_of(stones)
  visits = explore(start)
  if visits.size >= search_limit { return :too_many_ways }
  if visits.any(visit => visit.mortar.height() > most_rows) { return :too_tall }
  if shortest_route(start) is :route(rows) { :par(rows.size) } else { :unfillable }
}

// It's none unless the draft has a par.
pub fn order_from(draft: Draft) -> Order? {
  :par(par) = appraise(draft.stones) else return none
  Order {
    title: draft.name(),
    note: "These stones were picked by hand.",
    par,
    columns: mortar_of(draft.stones).columns,
    made_key: draft.key(),
  }
}

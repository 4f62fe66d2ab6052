// Finds the shortest way to fill an order, by trying every press.
import ./lump { Lump }
import ./mortar { Mortar }
import ./piles {
  Pile, can_be_filled, fills, is_fewest, is_filled, is_gritty, is_played, piles_after, piles_of,
  pressed_piles,
}

part proofs/search

// No order has this many positions, so a search is never cut short. The tests check the eighteen
// and the days, and a draft that has this many is refused.
pub const search_limit = 3000

// A position, and the presses that lead to it.
pub data Visit { route: List<Size>, mortar: Mortar }

// `gave_up` says nothing about whether there's a route.
pub type Finding = route(rows: List<Size>) | no_route | gave_up

// Two mortars play alike if they have the same stacks, and their jars lack the same amounts.
type Position = List<(List<Lump>, Int)>

fn position(mortar: Mortar) -> Position {
  mortar.columns.map(column => (copy column.stack, column.shortfall()))
}

// The positions that can be reached without spoiling a jar, nearest first. It gives up once it has
// `limit` of them.
pub fn explore(start: Mortar, limit: Size = search_limit) -> List<Visit> {
  claim terminates
  claim every visit in result { visit.mortar == start.after(visit.route) }
  claim every visit in result { is_reached(start, visit) }
  claim result.first() == Visit { route: [], mortar: start }
  claim is_nearest_first(result) and are_distinct(result)
  claim if start.has_grit() {
    result.size == 1
  } else {
    every visit in result { is_in_play(start, visit) }
  }

  claim start.has_grit() or every visit in result { not visit.mortar.has_grit() }
  claim result.size >= limit or every visit in result { is_followed_up(result, visit) }

  var visits: List<Visit> = [Visit { route: [], mortar: start }]
  var seen = Set.of([position(start)])
  var next = 0
  while next < visits.size < limit {
    decreases limit - next
    invariant every visit in visits { is_reached(start, visit) }
    invariant is_nearest_first(visits) and are_distinct(visits) and are_seen(seen, visits)
    invariant start.has_grit() or every visit in visits { is_in_play(start, visit) }
    invariant next == visits.size or are_within(visits, visits[next].route.size + 1)
    invariant if start.has_grit() { visits.size == 1 } else { are_visited(start, seen, visits) }

    // This is why nothing is left to try once `next` reaches the end.
    invariant every done in 0..next { is_followed_up(visits, visits[done]) }

    from = copy visits[next]
    next += 1
    if from.mortar.outcome() == :grinding {
      proof piles.decide_filling(from.mortar)
      follow_up(start, from, edit visits, edit seen)
    } else {
      proof dead_end(visits, from)
    }
  }

  visits
}

// Adds the new positions that are one press on from a visit.
fn follow_up(start: Mortar, from: Visit, edit visits: List<Visit>, edit seen: Set<Position>) {
  proved require is_reached(start, from) and visits.has(from)
  proved require are_within(visits, from.route.size + 1) and are_visited(start, seen, visits)
  proved require is_in_play(start, from) and not is_filled(piles_of(from.mortar))
  proved require are_distinct(visits) and are_seen(seen, visits)
  claim adds_next_steps(start, from, old visits, visits) and are_visited(start, seen, visits)
  claim are_distinct(visits) and are_seen(seen, visits)
  claim every row: Size { is_tried(visits, from, row) }

  rows = from.mortar.pressable_rows()
  for done, row in rows {
    invariant adds_next_steps(start, from, old visits, visits) and are_visited(start, seen, visits)
    invariant are_distinct(visits) and are_seen(seen, visits)
    invariant every at in 0..done { is_tried(visits, from, rows[at]) }

    mortar = from.mortar.pressed(row)
    proof piles.decide_press(from.mortar, row)
    proof piles.decide_grit(mortar)
    if mortar.has_grit() { continue }
    proof is_new_if_unseen(seen, visits, mortar)
    is_new = seen.add(position(mortar))
    proof position_decides_piles(start, mortar)
    if is_new {
      route = from.route + [row]
      prove route[..route.size - 1] == from.route
      visits.push(Visit { route, mortar })
    }
  }

  prove every row: Size {
    if not from.mortar.can_press(row) { is_tried(visits, from, row) }
  } by {
    piles.idle_press(from.mortar, row)
  }
}

pub fn shortest_route(start: Mortar, limit: Size = search_limit) -> Finding {
  // A route that it finds fills the order, and no list of presses does so in fewer.
  claim if result is :route(rows) { start.after(rows).outcome() == :filled }
  claim if result is :route(rows) { fills(start, rows) and is_fewest(start, rows.size) }

  // It says that there's no route only if there's none, however long.
  claim if result == :no_route { not can_be_filled(start) }

  claim (result == :gave_up) == (explore(start, limit: limit).size >= limit)

  visits = explore(start, limit: limit)
  if visits.size >= limit { return :gave_up }
  prove every rows: List<Size> {
    if fills(start, rows) { fills_within(visits, rows.size) }
  } by {
    covers_every_route(start, visits, rows)
  }

  prove every visit in visits {
    if visit.mortar.outcome() returns outcome { (outcome == :filled) == fills(start, visit.route) }
  } by {
    piles.decide_filling(visit.mortar)
  }

  found = visits.first_where(visit => visit.mortar.outcome() == :filled) else return :no_route
  :route(found.route)
}

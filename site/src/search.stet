// Finds the shortest way to fill an order, by trying every press.
import ./lump { Lump }
import ./mortar { Mortar }

// No order has this many positions, which the tests check, so a search is never cut short.
pub const search_limit = 3000

// A position, and the presses that lead to it.
pub data Visit { route: List<Size>, mortar: Mortar }

// Two mortars play alike if they have the same stacks, and their jars lack the same amounts.
type Position = List<(List<Lump>, Int)>

fn position(mortar: Mortar) -> Position {
  mortar.columns.map(column => (copy column.stack, column.shortfall()))
}

// The positions that can be reached without spoiling a jar, nearest first. It gives up once it has
// `limit` of them.
pub fn explore(start: Mortar, limit: Size = search_limit) -> List<Visit> {
  claim every visit in result { visit.mortar == start.after(visit.route) }

  var visits: List<Visit> = [Visit { route: [], mortar: start }]
  var seen = Set.of([position(start)])
  var next = 0
  while next < visits.size < limit {
    invariant every visit in visits { visit.mortar == start.after(visit.route) }

    from = copy visits[next]
    next += 1
    if from.mortar.outcome() != :grinding { continue }
    for row in from.mortar.pressable_rows() {
      mortar = from.mortar.pressed(row)
      if not mortar.has_grit() and seen.add(position(mortar)) {
        route = from.route + [row]
        prove route[..route.size - 1] == from.route
        visits.push(Visit { route, mortar })
      }
    }
  }

  visits
}

// The rows to press, or none if the order can no longer be filled.
pub fn shortest_route(start: Mortar) -> List<Size>? {
  claim if result is some(route) { start.after(route).outcome() == :filled }

  visits = explore(start)
  (try visits.first_where(visit => visit.mortar.outcome() == :filled)).route
}

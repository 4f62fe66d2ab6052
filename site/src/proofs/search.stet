// Why the search misses nothing: it merges only mortars that play alike, and tries every press
// from each one that it keeps.
part of search

spec fn has_floors_of(start: Mortar, mortar: Mortar) -> Bool {
  mortar.columns.size == start.columns.size
    and every at, column in start.columns { mortar.columns[at].floor == column.floor }
}

spec fn is_reached(start: Mortar, visit: Visit) -> Bool {
  has_floors_of(start, visit.mortar)
    and piles_of(visit.mortar) == piles_after(start, visit.route)
    and if start.after(visit.route) returns end { visit.mortar == end }
}

spec fn is_nearest_first(visits: [Visit]) -> Bool {
  every later in 0..visits.size {
    every earlier in 0..later { visits[earlier].route.size <= visits[later].route.size }
  }
}

// Some visit gets to `state` within so many presses.
spec fn reaches(visits: [Visit], state: [Pile], presses: Int) -> Bool {
  any visit in visits {
    visit.route.size <= presses and piles_of(visit.mortar) == state
  }
}

// Pressing `row` after this visit spoils a jar, or leads to one of the visits.
spec fn is_tried(visits: [Visit], from: Visit, row: Size) -> Bool {
  state = pressed_piles(piles_of(from.mortar), row)
  is_gritty(state) or reaches(visits, state, from.route.size + 1)
}

spec fn is_followed_up(visits: [Visit], from: Visit) -> Bool {
  is_filled(piles_of(from.mortar)) or every row: Size { is_tried(visits, from, row) }
}

spec fn fills_within(visits: [Visit], presses: Int) -> Bool {
  any visit in visits {
    visit.route.size <= presses and is_filled(piles_of(visit.mortar))
  }
}

// Once every visit is followed up, any route spoils a jar or is matched by one that's no longer.
proof fn covers_every_route(start: Mortar, visits: [Visit], route: [Size]) {
  require reaches(visits, piles_of(start), 0)
  require every visit in visits { is_followed_up(visits, visit) }
  claim is_gritty(piles_after(start, route))
    or fills_within(visits, route.size)
    or reaches(visits, piles_after(start, route), route.size)

  if route.last() is some(row) {
    covers_every_route(start, visits, route[..route.size - 1])

    // This is why the search needn't go on from a spoiled jar.
    piles.grit_stays(piles_after(start, route[..route.size - 1]), row)
  }
}

// The piles that a position stands for, if no jar is spoiled.
spec fn piles_at(start: Mortar, key: Position) -> [Pile] {
  opaque

  range_list(0, min(start.columns.size, key.size)).map(at => Pile {
    floor: start.columns[at].floor,
    stack: key[at].0,
    shortfall: key[at].1,
    has_grit: false,
  })
}

proof fn position_decides_piles(start: Mortar, mortar: Mortar) {
  require position(mortar) returns _ and has_floors_of(start, mortar)
  claim mortar.has_grit() or piles_at(start, position(mortar)) == piles_of(mortar)
}

spec fn are_visited(start: Mortar, seen: Set<Position>, visits: [Visit]) -> Bool {
  every key in seen {
    any visit in visits { piles_of(visit.mortar) == piles_at(start, key) }
  }
}

spec fn are_within(visits: [Visit], presses: Int) -> Bool {
  every visit in visits { visit.route.size <= presses }
}

spec fn adds_next_steps(start: Mortar, from: Visit, before: [Visit], after: [Visit]) -> Bool {
  before.is_prefix_of(after) and every at in before.size..after.size {
    after[at].route.size == from.route.size + 1
      and is_reached(start, after[at])
      and is_in_play(start, after[at])
  }
}

// There's nothing to try once an order is filled, spoiled or stuck.
proof fn dead_end(visits: [Visit], from: Visit) {
  require from.mortar.outcome() returns _ and from.mortar.outcome() != :grinding
  require visits.has(from)
  claim is_followed_up(visits, from)

  if from.mortar.outcome() != :filled {
    prove every row: Size { is_tried(visits, from, row) } by {
      if not from.mortar.can_press(row) { piles.idle_press(from.mortar, row) }
    }
  }
}

// A player could get to this visit, and would have no grit there.
spec fn is_in_play(start: Mortar, visit: Visit) -> Bool {
  is_played(start, visit.route) and not is_gritty(piles_of(visit.mortar))
}

spec fn piles_in(visit: Visit) -> [Pile] { piles_of(visit.mortar) }

spec fn are_distinct(visits: [Visit]) -> Bool { visits.all_distinct(piles_in) }

spec fn is_key_of(key: Position, state: [Pile]) -> Bool {
  key.size == state.size
    and every at, pile in state { key[at].0 == pile.stack and key[at].1 == pile.shortfall }
}

spec fn are_seen(seen: Set<Position>, visits: [Visit]) -> Bool {
  every visit in visits {
    any key in seen { is_key_of(key, piles_of(visit.mortar)) }
  }
}

proof fn is_new_if_unseen(seen: Set<Position>, visits: [Visit], mortar: Mortar) {
  require are_seen(seen, visits)
  claim if position(mortar) returns new and not seen.has(new) {
    every visit in visits { piles_in(visit) != piles_of(mortar) }
  }

  if position(mortar) returns new {
    prove every key in seen {
      if is_key_of(key, piles_of(mortar)) { key == new }
    }
  }
}

// Once every visit is followed up, whatever a player can get to without grit is among them.
proof fn covers_every_play(start: Mortar, visits: [Visit], route: [Size]) {
  require reaches(visits, piles_of(start), 0) and is_played(start, route)
  require every visit in visits { is_followed_up(visits, visit) }
  claim is_gritty(piles_after(start, route))
    or reaches(visits, piles_after(start, route), route.size)

  if route.last() is some(row) { covers_every_play(start, visits, route[..route.size - 1]) }
}

// A search from here runs to its end.
pub spec fn is_searchable(start: Mortar) -> Bool {
  explore(start) returns _ and explore(start).size < search_limit
}

// Such a search has met any position that a player can get to
// without grit.
pub proof fn meets_every_play(start: Mortar, made: [Size]) {
  require is_searchable(start) and is_played(start, made)
  claim is_gritty(piles_after(start, made))
    or any visit in explore(start) { piles_of(visit.mortar) == piles_after(start, made) }

  covers_every_play(start, explore(start), made)
}

// So a search from later in the play, which meets none twice, has no more to meet.
pub proof fn later_searches_are_smaller(start: Mortar, made: [Size], now: Mortar) {
  require is_searchable(start)
  require is_played(start, made) and piles_of(now) == piles_after(start, made)
  claim if explore(now) returns later { later.size < search_limit }

  if explore(now) returns later and not now.has_grit() {
    spec met = explore(start).map(piles_in)
    prove every visit in later { met.has(piles_in(visit)) } by {
      piles.plays_on_from(start, made, now, visit.route)
      meets_every_play(start, made + visit.route)
    }

    pigeonhole(later, piles_in, met)
  }
}

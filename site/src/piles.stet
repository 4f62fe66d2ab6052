// The game again, for proofs only, without what no longer matters to play: dust, slop and surplus
// blue. It's what lets a claim speak of every list of presses, and it's proved to agree with
// Mortar.
import ./column { Column, Floor }
import ./lump { Lump }
import ./mortar { Mortar }

pub spec fn fills(start: Mortar, route: [Size]) -> Bool { is_filled(piles_after(start, route)) }

pub spec fn can_be_filled(start: Mortar) -> Bool {
  any route: List<Size> { fills(start, route) }
}

// Some list of this many presses fills the order, and no shorter one does.
pub spec fn is_fewest(start: Mortar, presses: Int) -> Bool {
  (any route: List<Size> { route.size == presses and fills(start, route) })
    and every route: List<Size> {
      if fills(start, route) { route.size >= presses }
    }
}

// A route `fills` an order just when the game itself says that it does.
pub proof fn agrees_with_the_game(start: Mortar, route: [Size]) {
  claim if start.after(route) returns end {
    if end.outcome() returns outcome { fills(start, route) == (outcome == :filled) }
  }

  if start.after(route) returns _ { decide_route(start, route) }
}

// All that decides how a column plays from here on.
pub spec data Pile { floor: Floor, stack: [Lump], shortfall: Int, has_grit: Bool }

spec fn pile(column: Column) -> Pile {
  Pile {
    floor: column.floor,
    stack: column.stack,
    shortfall: column.shortfall(),
    has_grit: column.has_grit(),
  }
}

pub spec fn piles_of(mortar: Mortar) -> [Pile] { mortar.columns.map(column => pile(column)) }

spec fn pieces_of(lump: Lump, hammer: Lump?) -> [Lump] {
  if hammer is some(left) and left.size < lump.size {
    [
      Lump { size: left.size, color: lump.color },
      Lump { size: lump.size - left.size, color: lump.color },
    ]
  } else {
    [lump]
  }
}

spec fn struck_pile(before: Pile, row: Size, hammer: Lump?) -> Pile {
  opaque

  lump = before.stack.get(row) else return before
  mark = before.floor.mark()
  fine = pieces_of(lump, hammer).filter(piece => piece.size <= mark)
  coarse = pieces_of(lump, hammer).filter(piece => piece.size > mark)
  Pile {
    floor: before.floor,
    stack: before.stack[..row] + coarse + before.stack[row + 1..],
    shortfall: max(
      before.shortfall - fine.count(piece => piece.color == :blue and piece.size == mark),
      0,
    ),
    has_grit: before.has_grit
      or (before.floor is :jar(_, _) and fine.any(piece => piece.color == :gray)),
  }
}

spec fn hammer_in(state: [Pile], at: Int, row: Size) -> Lump? {
  if 1 <= at <= state.size { state[at - 1].stack.get(row) } else { none }
}

pub spec fn pressed_piles(before: [Pile], row: Size) -> [Pile] {
  opaque

  claim result.size == before.size
  claim every at in 0..before.size {
    result[at] == struck_pile(before[at], row, hammer_in(before, at, row))
  }

  range_list(0, before.size).map(at => struck_pile(before[at], row, hammer_in(before, at, row)))
}

proof fn pile_decides_strike(column: Column, row: Size, hammer: Lump?) {
  require column.struck(row, hammer) returns _
  claim pile(column.struck(row, hammer)) == struck_pile(pile(column), row, hammer)
}

pub proof fn decide_press(mortar: Mortar, row: Size) {
  require mortar.pressed(row) returns _
  claim piles_of(mortar.pressed(row)) == pressed_piles(piles_of(mortar), row)

  prove every at in 0..mortar.columns.size {
    pile(mortar.pressed(row).columns[at])
      == struck_pile(pile(mortar.columns[at]), row, mortar.hammer(at, row))
  } by {
    pile_decides_strike(mortar.columns[at], row, mortar.hammer(at, row))
  }

  prove every at in 0..mortar.columns.size {
    piles_of(mortar.pressed(row))[at] == pressed_piles(piles_of(mortar), row)[at]
  }
}

pub spec fn is_gritty(state: [Pile]) -> Bool { state.any(it => it.has_grit) }

pub spec fn is_filled(state: [Pile]) -> Bool {
  not is_gritty(state) and state.all(it => it.shortfall == 0)
}

pub proof fn decide_grit(mortar: Mortar) { claim mortar.has_grit() == is_gritty(piles_of(mortar)) }

pub proof fn decide_filling(mortar: Mortar) {
  claim if mortar.outcome() returns outcome { (outcome == :filled) == is_filled(piles_of(mortar)) }
}

pub proof fn grit_stays(state: [Pile], row: Size) {
  claim if is_gritty(state) { is_gritty(pressed_piles(state, row)) }
}

pub proof fn idle_press(mortar: Mortar, row: Size) {
  require not mortar.can_press(row)
  claim pressed_piles(piles_of(mortar), row) == piles_of(mortar)
}

pub spec fn piles_after(start: Mortar, route: [Size]) -> [Pile] {
  row = route.last() else return piles_of(start)
  pressed_piles(piles_after(start, route[..route.size - 1]), row)
}

pub proof fn decide_route(start: Mortar, route: [Size]) {
  require start.after(route) returns _
  claim piles_of(start.after(route)) == piles_after(start, route)

  if route.last() is some(row) {
    decide_route(start, route[..route.size - 1])
    decide_press(start.after(route[..route.size - 1]), row)
  }
}

// A route can be split after its first press.
proof fn goes_on_from(start: Mortar, row: Size, next: Mortar, rest: [Size]) {
  require piles_of(next) == pressed_piles(piles_of(start), row)
  claim piles_after(start, [row] + rest) == piles_after(next, rest)

  if rest.size > 0 { goes_on_from(start, row, next, rest[..rest.size - 1]) }
}

proof fn stays_spoiled(start: Mortar, route: [Size]) {
  require start.has_grit()
  claim is_gritty(piles_after(start, route))

  if route.last() is some(row) { stays_spoiled(start, route[..route.size - 1]) }
}

// The first press of a shortest route is allowed, and the others are a shortest route from there.
pub proof fn first_step(start: Mortar, route: List<Size>) {
  require route.size > 0 and fills(start, route) and is_fewest(start, route.size)
  claim start.can_press(route[0])
  claim if start.outcome() returns outcome { outcome == :grinding }
  claim if start.pressed(route[0]) returns next { is_fewest(next, route.size - 1) }

  spec row = route[0]

  // If the first press broke nothing, the route would do as well without it.
  if not start.can_press(row) { goes_on_from(start, row, start, route[1..]) }

  if start.has_grit() { stays_spoiled(start, route) }
  no_shorter(start, route.size, [])
  if start.pressed(row) returns next {
    decide_press(start, row)
    goes_on_from(start, row, next, route[1..])
    prove every rest: List<Size> {
      if rest.size < route.size - 1 { not fills(next, rest) }
    } by {
      goes_on_from(start, row, next, rest)
      no_shorter(start, route.size, [row] + rest)
    }
  }
}

proof fn no_shorter(start: Mortar, presses: Int, route: List<Size>) {
  require is_fewest(start, presses) and route.size < presses
  claim not fills(start, route)
}

// None of the route's presses comes after the order is filled.
pub spec fn is_played(start: Mortar, route: [Size]) -> Bool {
  if route.is_empty() { return true }
  earlier = route[..route.size - 1]
  is_played(start, earlier) and not is_filled(piles_after(start, earlier))
}

// Playing on from where some presses led is the same as playing them all from the start.
pub proof fn plays_on_from(start: Mortar, made: [Size], now: Mortar, rest: [Size]) {
  require piles_of(now) == piles_after(start, made)
  claim piles_after(start, made + rest) == piles_after(now, rest)
  claim if is_played(start, made) and is_played(now, rest) { is_played(start, made + rest) }

  if rest.size > 0 { plays_on_from(start, made, now, rest[..rest.size - 1]) }
}

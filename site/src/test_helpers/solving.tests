// Two ways to solve an order, for tests.
import ../mortar { Mortar }
import ../search { shortest_route }

pub fn route_for(mortar: Mortar) -> List<Size> {
  :route(rows) = shortest_route(mortar) else panic("the search found no route")
  rows
}

// Tries every sequence of presses, with none of the search's shortcuts.
pub fn can_fill_within(mortar: Mortar, presses: Int) -> Bool {
  if mortar.outcome() == :filled { return true }
  if presses == 0 or mortar.outcome() == :spoiled { return false }
  mortar.pressable_rows().any(row => can_fill_within(mortar.pressed(row), presses - 1))
}

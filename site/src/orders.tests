import ./search { explore, search_limit, shortest_route }

// Tries every sequence of presses, with none of the search's shortcuts.
fn can_fill_within(mortar: Mortar, presses: Int) -> Bool {
  if mortar.outcome() == :filled { return true }
  if presses == 0 or mortar.outcome() == :spoiled { return false }
  mortar.pressable_rows().any(row => can_fill_within(mortar.pressed(row), presses - 1))
}

test "each order can be filled at its par, and in no fewer presses" {
  order = orders[each(0..orders.size)]
  route = shortest_route(order.mortar()) else panic("{order.title} can't be filled")
  expect route.size == order.par
  expect not can_fill_within(order.mortar(), order.par - 1)
}

test "each order starts with empty jars, and can be searched to the end" {
  order = orders[each(0..orders.size)]
  expect order.columns.all(column => column.sifted.is_empty())
  expect explore(order.mortar()).size < search_limit
}

test "there's no route from a dead end, and an empty one from a filled order" {
  grit = orders[2].mortar()
  expect shortest_route(grit.after([0, 0])) is none
  expect shortest_route(grit.after([0, 0, 0])) is none
  expect shortest_route(grit.after([2, 0, 0])) == some([])
}

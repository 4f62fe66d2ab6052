import ./search { explore, search_limit, shortest_route }
import ./test_helpers/solving { can_fill_within, route_for }
import ./test_helpers/spelling { spelled }

test "each order can be filled at its par, and in no fewer presses" {
  order = orders[each(0..orders.size)]
  expect order.has_true_par()
  expect route_for(order.mortar()).size == order.par
  expect not can_fill_within(order.mortar(), order.par - 1)
}

test "each order starts with empty jars, and can be searched to the end" {
  order = orders[each(0..orders.size)]
  expect order.columns.all(column => column.sifted.is_empty())
  expect explore(order.mortar()).size < search_limit
}

test "there's no route from a dead end, and an empty one from a filled order" {
  grit = orders[2].mortar()
  expect shortest_route(grit.after([0, 0])) == :no_route
  expect shortest_route(grit.after([0, 0, 0])) == :no_route
  expect shortest_route(grit.after([2, 0, 0])) == :route([])
}

test "a search that's cut short says so, and doesn't say that there's no route" {
  // The first order has ten positions.
  expect shortest_route(orders[0].mortar(), limit: each(0..=10)) == :gave_up
  expect shortest_route(orders[0].mortar(), limit: 11) == :route([0, 0])
}

// A best is saved under its order's title, and a bookmark by its order's place in the list. So
// renaming, moving or changing one of these would drop or misplace what players have saved.
test "the eighteen orders keep their titles, places, pars and stones" {
  expect orders.map(spelled) == [
    "A First Pinch, par 2: solid g3 g4 g3 | jar 3x3 b9 b7 b6",
    "What Is Left, par 3: solid g5 g2 g7 | jar 3x3 b8 b5 b10",
    "Grit, par 3: solid g3 g9 g5 | jar 4x3 b9 g7 b8",
    "A Leg Up, par 3: solid g2 g3 g5 | jar 3x2 b4 g8 b13",
    "The Apprentice's Test, par 4: solid g3 g2 g6 g8 | jar 4x2 b7 g9 b10 b13",
    "Make Your Own Hammer, par 2: solid g6 g3 | solid g10 g11 | jar 2x4 g8 b8",
    "Two Jars, par 3: solid g5 g2 | jar 1x2 g11 b5 | jar 2x3 b13 b11",
    "A Pilgrim's Cloak, par 4: solid g4 g6 g2 | solid g6 g7 b3 | jar 2x5 b6 b13 g14",
    "The Mapmaker's Sea, par 4: solid g6 g3 g2 | jar 2x2 b3 b7 g4 | jar 3x4 b11 b13 b5",
    "Cornflowers, par 5: solid g5 g2 g4 | jar 5x2 b7 b4 b5 | jar 4x4 b12 b12 g15",
    "The Journeyman's Test, par 6: solid g7 g5 g2 | jar 4x2 b11 b11 b8 | jar 3x3 g10 b11 b11",
    "The Slop Pail, par 4: solid g3 g4 g2 | pail 3 g5 g12 g11 | jar 2x3 g14 b15 b5",
    "A Book of Hours, par 5: solid g7 g3 g2 | jar 1x2 g10 b8 b3 | jar 3x3 b7 g5 b15 | jar 2x3 b5 g14 b12",
    "Kingfisher, par 6: solid g3 g6 g8 | pail 2 g7 g10 b9 | jar 5x4 b15 g8 b10 | jar 1x4 b7 b14 b13",
    "The Distant Hills, par 6: solid g7 g3 g4 | jar 3x3 b10 b6 b6 | solid b15 g12 | jar 3x4 g10 g15 b12",
    "A Turban and a Pearl, par 7: solid g2 g4 g5 g3 | jar 5x3 b4 b13 b9 b6 | jar 3x4 b12 g6 b8 g10",
    "The Starry Vault, par 7: solid g3 g6 g7 | jar 3x3 b9 g13 g6 | pail 2 b12 g7 | jar 2x4 b6 b7 b15 | jar 2x2 b12 b10 g9",
    "The Masterpiece, par 8: solid g3 g7 g2 | jar 2x2 b7 g9 b13 | pail 2 g15 g7 | jar 3x4 b16 g7 b13 | jar 2x4 b18 b14 b19",
  ]
}

test "a par that's too low or too high isn't taken for true" {
  par = each(0..=4)
  expect Order { ..orders[0], par }.has_true_par() == (par == 2)
}

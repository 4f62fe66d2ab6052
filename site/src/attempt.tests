import ./orders { orders }

test "resuming leaves out the presses that the rules refuse, and keeps the ones after them" {
  // There's no row 40, row 1 breaks only once, and row 2 fills the order.
  expect Attempt.resumed(orders[0], [40, 1, 1, 0, 2, 0]).presses == [1, 0, 2]
}

test "undoing an untouched attempt does nothing" {
  var attempt = Attempt(orders[0])
  attempt.undo()
  expect attempt == Attempt(orders[0])
}

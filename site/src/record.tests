import ./appraisal { order_from }
import ./test_helpers/solving { route_for }
import ./test_helpers/spelling { drafted }

fn at_par(index: Size) -> Attempt {
  Attempt.resumed(orders[index], route_for(orders[index].mortar()))
}

test "the next order is an unfilled one, then one that's over par, and at last none" {
  var record = Record()
  record.enter(Attempt.resumed(orders[0], [1, 0, 2]))
  record.enter(at_par(2))
  expect record.order_after(1) == 3
  expect record.order_after(17) == 1
  for index in 1..orders.size { record.enter(at_par(index)) }
  expect (record.count(:filled), record.count(:perfect)) == (1, 17)
  expect record.order_after(9) == 0
  expect record.order_after(0) is none
}

test "no two orders share a title, which is what a best is kept under" {
  expect Set.of(orders.map(order => copy order.title)).size == orders.size
  expect orders.all(order => order.best_key == order.title)
}

test "one press over par paints a feather, par gilds it, and no other feather changes" {
  var record = Record()
  record.enter(Attempt.resumed(orders[0], [1, 0]))
  expect record.count(:unfilled) == 18
  record.enter(Attempt.resumed(orders[0], [1, 0, 2]))
  expect record.medal(orders[0]) == :filled and record.count(:unfilled) == 17
  record.enter(Attempt.resumed(orders[0], [0, 2]))
  expect record.medal(orders[0]) == :perfect and record.count(:unfilled) == 17
}

fn made(columns: Str, title: Str) -> Order {
  order_from(drafted(columns, title: title)) else panic("it has a par")
}

test "a made order with a feather's title and stones has a best of its own, under any title" {
  stones = "solid g3 g4 g3 | jar 3x3 b9 b7 b6"
  var record = Record()
  record.enter(Attempt.resumed(made(stones, "A First Pinch"), [0, 0]))
  expect record.count(:unfilled) == 18
  expect record.best(made(stones, "Another").best_key) == 2
  expect record.best(made("solid g3 g4 g3 | jar 2x3 b9 b7 b6", "A First Pinch").best_key) is none
}

// If this fails, players' saved presses and bests no longer fit: mend Draft.stones_id.
test "a made order's presses and best are saved under this key" {
  expect drafted("solid g5 g2 | pail 2 g7 | jar 1x3 b8 b5").stones_id()
    == "made:owIEfPq0ogImX_z6wAAJBcAACQLAtMuhAiZf_PrAAAkHwSvsAqICJl_8-sA2dwjANncFwn9jAwE"
}

import ./solving { route_for }

fn at_par(index: Size) -> Attempt {
  Attempt.resumed(orders[index], route_for(orders[index].mortar()))
}

test "the next order is an unfilled one, then one that's over par, and at last none" {
  var record = Record()
  record.enter(Attempt.resumed(orders[0], [1, 0, 2]))
  record.enter(at_par(2))
  expect record.order_after(1) == 3
  expect record.order_after(17) == 1
  for index in 1..orders.size { record.enter(at_par(index)) }
  expect (record.count(:filled), record.count(:perfect)) == (1, 17)
  expect record.order_after(9) == 0
  expect record.order_after(0) is none
}

test "no two orders share a title, which is what a best is kept under" {
  expect Set.of(orders.map(order => copy order.title)).size == orders.size
}

test "one press over par paints a feather, par gilds it, and no other feather changes" {
  var record = Record()
  record.enter(Attempt.resumed(orders[0], [1, 0]))
  expect record.count(:unfilled) == 18
  record.enter(Attempt.resumed(orders[0], [1, 0, 2]))
  expect record.medal(orders[0]) == :filled and record.count(:unfilled) == 17
  record.enter(Attempt.resumed(orders[0], [0, 2]))
  expect record.medal(orders[0]) == :perfect and record.count(:unfilled) == 17
}

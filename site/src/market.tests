import ./search { search_limit, shortest_route }

fn day(text: Str) -> Date { Date.parse(text) else panic("{text} isn't a date") }

fn check_order(date: Date) {
  order = order_for(date)
  expect order.columns.all(column => column.sifted.is_empty())
  expect explore(order.mortar()).size < search_limit
  expect shortest_route(order.mortar()).map(route => route.size) == order.par
}

test "each order of a season can be filled at its par, and in no fewer presses" {
  set_time_limit(120s)
  for date in day("2027-01-01").through(day("2027-03-31")) { check_order(date) }
}

test "far-off days have orders too" {
  check_order(day(each("0001-01-01", "1969-12-31", "2028-02-29", "9999-12-31")))
}

test "a day always has the same order, and the next day has another" {
  order = order_for(day("2027-01-08"))
  expect order.title == "8 January 2027"
  expect order == order_for(day("2027-01-08"))
  expect order.columns != order_for(day("2027-01-09")).columns
}

import codec
import sha256
import ./appraisal { appraise }
import ./draft { Draft }
import ./search { search_limit }
import ./test_helpers/solving { can_fill_within, route_for }
import ./test_helpers/spelling { spelled }

fn day(text: Str) -> Date { Date.parse(text) else panic("{text} isn't a date") }

fn check_order(date: Date) {
  order = order_for(date)
  expect order.columns.all(column => column.sifted.is_empty())
  expect explore(order.mortar()).size < search_limit
  expect route_for(order.mortar()).size == order.par
  expect not can_fill_within(order.mortar(), order.par - 1)
  expect appraise(Draft.copy_of(order).stones) == :par(order.par)
}

test "each order of a season can be filled at its par, and in no fewer presses" {
  set_time_limit(120s)
  for date in day("2027-01-01").through(day("2027-03-31")) { check_order(date) }
}

test "far-off days have orders too" {
  check_order(day(each("0001-01-01", "1969-12-31", "2028-02-29", "9999-12-31")))
}

test "a day always has the same order, and the next day has another" {
  order = order_for(day("2027-01-08"))
  expect order.title == "8 January 2027" and order.best_key == order.title
  expect order == order_for(day("2027-01-08"))
  expect order.columns != order_for(day("2027-01-09")).columns
}

fn spelled_day(text: Str) -> Text { spelled(order_for(day(text))) }

// Only the date of a day's order is saved with its presses, and only its title with its best. So
// if one of the next three tests fails, players' saved games no longer fit: mend the maker.
test "these days have these stones" {
  expect spelled_day("2027-01-08")
    == "8 January 2027, par 5: solid g6 g3 g7 | jar 2x3 b14 g7 g11 | jar 2x4 b15 b12 b13"
  expect spelled_day("2027-01-09")
    == "9 January 2027, par 6: solid g5 g7 g3 | jar 3x3 b15 b7 b4 | jar 3x5 b10 b6 g14"
  expect spelled_day("2028-02-29")
    == "29 February 2028, par 7: solid g4 g7 g5 | pail 2 g5 g5 b9 | jar 3x4 g12 b15 b11 | jar 2x5 g13 b9 b12"
  expect spelled_day("0001-01-01")
    == "1 January 1, par 4: solid g8 g3 g2 | jar 2x3 b12 b6 b12 | jar 2x4 g6 b6 b7"
  expect spelled_day("1969-12-31")
    == "31 December 1969, par 6: solid g7 g3 g4 | jar 2x4 b15 b9 b7 | jar 2x3 b15 b10 g8"
  expect spelled_day("9999-12-31")
    == "31 December 9999, par 6: solid g5 g4 g3 | jar 2x3 b15 g9 g8 | jar 3x4 g8 b11 b14"
}

// They take 2,796 and 3,292 tries, which is the most in 2027, and the most from 2020 to 2119.
test "the days that take the most tries have these stones" {
  set_time_limit(120s)
  expect spelled_day("2027-03-13")
    == "13 March 2027, par 4: solid g8 g5 g6 | pail 2 g6 g4 g10 | jar 3x4 b14 b5 b9 | jar 3x5 g14 b13 b7"
  expect spelled_day("2091-04-08")
    == "8 April 2091, par 4: solid g6 g3 g4 | pail 2 g14 g8 b14 | jar 2x3 g9 b12 g8 | jar 2x4 b15 b11 g7"
}

test "every day of 2027 keeps its title, par and stones" {
  set_time_limit(240s)
  year = day("2027-01-01").through(day("2027-12-31")).map(date => spelled(order_for(date)))
  expect codec.hex(sha256.sha256(year.join("\n")))
    == "56822e8970f7b97408915e8ca08d5a7b09da5d284ead1811f230f6827a587285"
}

test "a day that runs out of tries sells the spare stones, under its own title" {
  // This day's own stones come at the 2,796th try.
  expect spelled(order_for(day("2027-03-13"), tries: each(0, 100)))
    == "13 March 2027, par 5: solid g5 g2 g4 | jar 5x2 b7 b4 b5 | jar 4x4 b12 b12 g15"
}

test "no two days share a title, and none has a feather's, so no best is mistaken for another" {
  days = day("2027-01-01").through(day("2028-12-31"))
  titles = days.map(date => market_order(date, orders[0].mortar(), 2).title)
  expect Set.of(titles + orders.map(order => copy order.title)).size == days.size + orders.size
}

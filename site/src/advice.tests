import ./appraisal { order_from }
import ./orders { orders }
import ./search { explore }
import ./test_helpers/spelling { drafted }

type Row = Int where 0 <= it <= 4
type OrderIndex = Int where 0 <= it < 18

test "following the hints fills the order, after any presses" (index: OrderIndex, rows: List<Row>) {
  var attempt = Attempt.resumed(orders[index], rows.map(row => row))
  if advise(attempt) is some(:take_back(presses)) {
    for _ in 1..presses { attempt.undo() }
    expect advise(attempt) == some(:take_back(1))
    attempt.undo()
  }

  if advise(attempt) is some(:press(_, remaining)) {
    for left in reverse 1..=remaining {
      some(:press(row, said)) = advise(attempt) else panic("the hints ran out")
      expect said == left
      expect attempt.press(row)
    }
  }

  expect attempt.mortar().outcome() == :filled
  expect advise(attempt) is none
}

test "a hint whose search is cut short doesn't say that the order can't be filled" {
  expect advise(Attempt.resumed(orders[0], [1]), limit: 2) == some(:unsure)

  // This jar is spoiled, so it's only the search for how far to go back that's cut short.
  spoiled = Attempt.resumed(orders[2], [0, 0, 0])
  expect advise(spoiled, limit: 2) == some(:unsure)
  expect advise(spoiled) == some(:take_back(2))
}

test "there's a definite hint in every unfilled position of the eighteen orders" {
  set_time_limit(120s)
  order = orders[each(0..orders.size)]
  for visit in explore(order.mortar()) {
    advice = advise(Attempt.resumed(order, visit.route))
    expect advice != some(:unsure)
    expect (advice is none) == (visit.mortar.outcome() == :filled)
  }
}

test "there's a definite hint all through a made order whose heap reaches nine rows" {
  set_time_limit(120s)
  draft = drafted("solid g4 g4 g4 g4 | jar 1x3 b19 b15 b6 b6")
  order = order_from(draft) else panic("it has a par")
  for visit in explore(order.mortar()) {
    advice = advise(Attempt.resumed(order, visit.route))
    expect advice != some(:unsure)
    expect (advice is none) == (visit.mortar.outcome() == :filled)
  }
}

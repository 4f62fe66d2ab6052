// Hints.
import ./attempt { Attempt }
import ./search { shortest_route }

// `remaining` counts the press that's advised too.
pub type Advice = press(row: Size, remaining: Size) | take_back(presses: Size)

// It's none if the order is filled already.
pub fn advise(attempt: Attempt) -> Advice? {
  if shortest_route(attempt.mortar()) is some(route) {
    return :press(try route.first(), route.size)
  }

  made = attempt.presses.size
  for kept in reverse 0..made {
    earlier = attempt.order.mortar().after(attempt.presses[..kept])
    if shortest_route(earlier) is not none { return :take_back(made - kept) }
  }

  none
}
